# The Sinking Air Mattress

A guest bed, cut open to show its twelve chambers. It has a slow leak, and it's ten at night. By the
small hours it will have folded around its sleepers and rolled them into the middle, unless you do
something. At seven, they review their stay.

- **Hand:** press the mattress, and hold or slide. Drag a sleeper up to drop them, or down to lift
  the others.
- **Pin** and **Patch:** pick a chamber. Each can have one hole, and a pin goes through a patch.
- **Gus, Mabel, Pip** and **Biscuit** the dog: drop them on the bed, or send them off.
- **Pump:** press the button for a stroke, or hold the pump in the picture.
- **Hurry,** or the clock on the wall: the night takes 36 seconds in place of nine minutes.
- **Keys:** Tab to the mattress, choose a chamber with the arrows, and use the tool with Space. Tab
  to a sleeper, and carry them with the arrows.

It's written in Stet, whose pages are experimental. It has been tried only in Chromium.

    stet run --watch    # serves the page
    stet prove          # proves the claims
    stet test           # runs the tests, some of them in Chromium

## The rules

**Air is counted in whole units, and what's inside equals what was pumped in minus what escaped.**
This is proved for every state that the air can be in. It's also proved that no load makes or loses
air, and that a mattress with no holes loses none. The air that it starts with counts as pumped in.

**Air flows only from higher pressure to lower.** A chamber's pressure is the air that it holds
beyond what fits in its present shape, and the room's is 0. Air can move in three ways, and the rule
is proved for each:

- Through an opening, it goes toward the lower pressure and never overshoots. Some always goes if
  the two differ by more than 1.
- Through a hole, it leaves exactly when the chamber's pressure is above the room's.
- During a stroke, it comes from the pump exactly when the pump's pressure is above the chamber's.

**A sleeper turns over only after some part of them has touched the floor.** It's proved that anyone
who turns in a tick of the simulation is touching the floor, and that each turn needs an earlier
touch of its own. Touching means being within the fabric's thickness of it, which is 1/160 of the
mattress's height. Rolling into the middle tips a sleeper, but leaves them on the same side. The dog
keeps the same rule. At seven the clock and the diary stop and nobody turns, but holes go on leaking.

**Only tested:** the measuring of a pressure or a touch, which the claims share with the code; that
each opening, hole and stroke gets its turn to move air; that sleepers do turn, and how soon; all of
the motion, including the chambers' shapes, a push rising elsewhere, and the roll into the middle;
the clock, the diary and the reviews; the controls; and that the picture and the figures show what
the rules hold. The physics is a cartoon's, and is tuned by eye.

## The code

It's all in site/src.

| Files | What they hold |
|-|-|
| air, rest | The rules, with their claims |
| mattress, body, sleeper, hand, pump | The things that move |
| night, hours, guest, diary, review | A whole night, which goes forward in fixed ticks |
| play | The page's state, and what a person can do to it |
| app, picture/, panels/ | The views |

Of Stet's own parts, it uses the look, icons, dialog, toasts and list_keys. It leaves out:

- shortcuts, which runs a command once for a key, where these keys are held down;
- extra/gestures, which pans and zooms a whole picture;
- extra/data_table, since the ledger is one sum and the diary is a list of sentences;
- tooltips, since every button has its label.
