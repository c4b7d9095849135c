# The Sinking Air Mattress

A guest bed, cut open to show its twelve chambers. It has a slow leak, and it's ten at night. By the
small hours it will have folded around its sleepers and rolled them into the middle, unless you do
something. At seven, everyone who has been in it reviews their stay.

- **Hand:** press the mattress, and hold or slide. On an empty, full bed, the chamber that you press
  goes lowest. Drag a sleeper up to drop them, or down to lift the others.
- **Pin** and **Patch:** pick a chamber. Each can have one hole, and a pin goes through a patch. A
  patch that the pointer puts one chamber from a hole goes on the hole.
- **Gus, Mabel, Pip** and **Biscuit** the dog: drop them on the bed, or send them off.
- **Pump:** press the button for a stroke, or hold the pump in the picture.
- **Hurry,** or the clock on the wall: the night takes 36 seconds in place of nine minutes.
- **Weekend:** host three nights that can be won or lost, as described below.
- **Keys:** Tab to the mattress, choose a chamber with the arrows, and use the tool with Space. Tab
  to a sleeper, and carry them with the arrows. They drop when the last arrow is let go.

A phone on its side has the whole picture and all eleven buttons on its first screen. The air's figures
and the diary are below, and a swipe scrolls to them unless it has taken hold of something.

It's written in Stet, whose pages are experimental. It has been tried only in Chromium.

    stet run --watch    # serves the page
    stet prove          # proves the claims
    stet test           # runs the tests, some of them in Chromium

## Presses

The page can't know which presses are meant, so it keeps these rules, in free play and in a weekend.

- **The book opens by itself** only when 1.5 seconds have passed since seven, and since the host's last
  click, tap, key or hold ended, anywhere on the page. Reviews opens it at once.
- **For 0.75 seconds after the book opens or closes,** however that came about, a click, a tap, Enter
  or Space does nothing, anywhere on the page. It isn't saved for later, even if it's held for longer.
  Tab, Escape and scrolling still work, and the night runs on.
- **The outline and the caption show what a click would do now,** whatever has moved. While a chamber
  is outlined under the mouse, a click uses the tool on that chamber and on nothing else. None is
  outlined with Hand over a sleeper, or in those 0.75 seconds. While the mattress has the focus, the
  outline shows where Space would land, and the keys take it from the mouse until that moves again.
  Their outline is left off a chamber that's under the mouse, if a click there would go elsewhere.
- **A notice never covers anything that can be pressed,** and moves nothing. It says why a pin or a
  patch did nothing. Only the newest shows, for five seconds, and a screen reader announces it. It's
  in the caption, or on the bedroom's left wall if the caption is below the window. A narrow caption
  makes room by giving just its chamber's number.

## A weekend

The page opens in free play, where nothing is at stake. **Weekend** starts weekend 1, and pressing it
again goes back to a fresh night of free play with Gus and Mabel. These rules are only for weekends.

- **Three nights.** Friday has Gus and Mabel, Saturday adds Pip, and Sunday adds Biscuit. Nobody can
  be dropped in or sent off. Friday's mattress is full and whole, and Restart goes back to it.
- **One mattress.** The book leads on to the next night, which takes the mattress as it stands at
  that moment, with a new diary and its guests settled. Until then the host can still pump and patch.
- **Top up and go on,** in Friday's and Saturday's books, first fills the mattress back up to Friday's
  128,400 units, or a little over. It's instant, and works however flat the mattress is and however
  many holes are open. It changes no hole, patch, review or star, takes nothing from the tin and costs
  nobody any sleep. The new air counts as pumped in. A mattress that's fuller already keeps what it has.
- **Seams.** Two give way each night, at different whole minutes from 10:10 pm to 3:00 am, and in six
  different chambers. The weekend's number alone decides where and when, and each weekend differs
  from the last. A seam opens a hole even through a patch. Where there's one already, nothing happens.
- **The tin** has three patches for the whole weekend, and closing a hole uses one. A patch that's
  pricked, split or peeled is lost.
- **Peeling.** A patch strains while its chamber's pressure is above 1,200, and peels off after five
  unbroken minutes of that in one night. A new patch starts from nothing. None peels at seven or after.
- **Waking.** Everyone is awake while the pump blows, and so is a guest who's being held. They sleep
  20 minutes after that ends. Overlaps count once, and nothing counts after seven. A review gives the
  whole minutes awake, if there are any, and each full hour takes off a star, down to one.
- **Hurry** ends when a seam gives way, a patch peels or the pump blows.
- **The verdict** is in Sunday's book: each night's stars, and their total out of 45. From there the
  host can try the same weekend again, or go on to the next.

The top of the picture shows the weekend's number, the day, the tin and the stars so far. A night's
stars count from seven. The mark at 1,200 on the pressure scale is there only in a weekend.

## The rules

A night goes forward in *ticks*, sixty to a real second. Each tick adds a second to the bedroom's
clock, or fifteen in a hurry. The times below are by that clock.

**Air is counted in whole units, and what's inside equals what was pumped in minus what escaped.**
This is proved for every state that the air can be in. The air that it starts with counts as pumped
in. It's also proved that during a night air comes in only while the pump is blowing, that a
mattress with no holes loses none, and that neither figure ever goes down.

**Air flows only from higher pressure to lower.** A chamber's pressure is proved to be the air that
it holds beyond what fits in its present shape, and the room's is 0. Air can move in only three
ways, and the rule is proved for each:

- Through an opening, it goes toward the lower pressure and never overshoots. Some always goes if
  the two differ by more than 1.
- Through a hole, it leaves exactly when the chamber's pressure is above the room's.
- While the pump is blowing, it comes in exactly when the pump's pressure is above the chamber's. A
  top-up's air comes in the same way.

The openings and holes take turns, and the rule is about the pressures as each one's turn comes.
It's proved that no tick skips one.

**The air that fits in a chamber always follows that chamber's whole shape.** It's 10,000 units times
the chamber's mean height over its full height, to the nearest unit. This is proved for every state
that the mattress can be in, so long as the chamber's skin is between the floor and a million units
up. That the skin stays there is only tested.

**A hole opens only by a pin, a seam at its minute, or a patch that has strained for five minutes.
Only a patch closes one.** These are proved:

- A pin and a patch each do their job on the chamber that they're given, and on no other.
- In free play nothing else changes a hole or a patch, so it has no seams or peeling.
- In a weekend, a chamber opens by itself exactly when one of that night's seams is due there, or its
  patch has been above 1,200 for five minutes running. This is proved for one second at a time.
- Nothing opens by itself at seven or after.
- A new patch starts with no strain, and so does a new night.
- Every weekend has six seams in six chambers, two a night, at different whole minutes from 10:10 pm
  to 3:00 am. They depend only on its number, and are never the same as the last weekend's.

**In a weekend, the patches in the tin, on the mattress and lost always add up to three.** This is
proved, and so is that the tin loses one exactly when a hole is closed, and that a hole can be
patched unless the tin is empty.

**Going on to the next night without a top-up makes or loses no air, hole or patch.** It's proved that
the air pumped in, escaped and inside stays the same, and so do the tin and every hole and patch. Air
does move between the chambers as the guests settle.

The rules for air and for turning over are proved for a weekend's nights too. So is who is in bed
each night, and that Friday's mattress is full and whole.

**Topping up changes no hole, patch, review or star, takes nothing from the tin, and costs nobody any
sleep.** These are proved of the night that follows a top-up:

- It starts with 128,400 to 131,400 units inside, or with just what there was if that's more than
  128,400. None has escaped meanwhile.
- The tin and every hole and patch are the same. Earlier reviews don't change, and each night's total
  of stars is carried over. Adding up that total is only tested.
- It starts at 10:00 pm with the pump at rest, and nobody has been woken.

It's only tested that the filling finishes, and that the guests then lie clear of the floor, keep
still and stay asleep.

**Each full hour awake takes off a star, down to one.** This is proved, and so is that nobody loses
sleep in free play. In a weekend, a guest is awake while the pump blows or they're held, and for 20
minutes after, until seven. That's proved for one second at a time.

**A sleeper turns over only after some part of them has touched the floor.** The dog keeps the same
rule. These are proved:

- Touching means being within the fabric's thickness of the floor, which is 1/160 of the mattress's
  height.
- Anyone who turns in a tick is touching the floor, and each turn needs an earlier touch of its own.
- Between ticks, nothing that a person does turns, moves or replaces a sleeper who stays in bed.
- A sleeper faces the side that they're lying on, except while they swing over in a turn. Only a turn
  starts a swing.
- Rolling into the middle tips a sleeper by less than 45 degrees, and leaves their head and feet
  tilted toward the side that they're lying on.

These cover one stay in bed. A guest who gets up and comes back starts on their first side again,
as everyone does on a new night. That's a new stay, and not a turn.

**At seven the clock and the diary stop and nobody turns, but holes go on leaking.** This is proved,
except that writing the diary's closing entry at seven is only tested. It's proved that nothing is
written after that entry, and that no entry is ever changed or lost.

**Everyone who was in bed before seven writes exactly one review, and nobody else writes one.**

- A review covers all of its guest's stays that night. The order is Gus, Mabel, Pip, Biscuit.
- A guest who is out of bed at seven adds when they last left, as in "Left at 6:45 am."
- The line about the sofa is only for a night when nobody was in bed at all.
- Nothing done after seven changes the book. The next night starts with whoever is in bed.

**Nobody gives a rating after less than an hour in bed.** That's all of their stays added up, by the
bedroom's clock. Their review says "Too short a stay to rate" in place of stars, and still says
whether they met the floor. From exactly an hour, they give stars.

Of these two rules, it's proved who writes a review, that their time in bed is counted to the second,
who gives a rating, and that nothing after seven changes a review. The rest is only tested.

The proofs are about the simulation, and not about what the page draws or what a click does. Those
about what stays the same are on the types Air, Mattress, Sleeper and Night, so they cover any method
that's added later. They don't cover replacing one of those values whole, as Restart does with the
night. None of these rules relies on a check at run time.

**Only tested:**

- that the rules proved for one second at a time hold over a whole night, hurried or not: no seam is
  missed, nothing else clears a patch's strain, and no time awake goes uncounted;
- that the picture and the figures show what the rules hold, including which way each head, foot and
  arrow points, and a sleeper's swing;
- the controls, including when the keys let go, when the pump blows, when a night starts over, and
  which button tops up;
- the four rules under Presses, with presses, scrolls and windows drawn at random. No screen reader
  was tried: the test is that a notice comes into a status region;
- the layout on a laptop and on a phone, upright and on its side, and that no hiss is on a face;
- weekend 1's own seams, that a seam or a peel ends Hurry, which night each button leads to, and adding
  up the stars for a night and for the verdict;
- all of the motion, including the chambers' shapes, a push rising elsewhere, which chamber a press
  takes lowest, that sleepers stay wholly on the bed, and the roll into the middle;
- how fast air moves, that sleepers do turn, and how soon;
- the reviews' order, their words, how many stars the floor costs, and the time of leaving;
- what the diary says, and that it tells of each touch and turn and no others. Coming back to the
  floor within five minutes, without a turn, counts as the same touch.

## Limits

- The physics is a cartoon's, and is tuned by eye.
- Hurrying speeds up the clock and the leaks, but not the motion, so it can change the ending. Left
  alone, 11 of the 15 sets of guests have someone give one more star when hurried. So a weekend left
  alone earns 11 stars if it's hurried, and 9 if it isn't.
- A seam or a peel ends Hurry when its tick is over, which is up to 14 seconds later by the clock.
- A top-up lets no air out. So a mattress that the host has pumped too hard stays so, and its patches
  may peel five minutes into the night, as they would without one.
- Each click of Patch counts, so a double click can patch two neighboring holes.
- Pin and Patch act as a finger lands, even if it then swipes or pinches.
- Restart, Weekend and a reload end a weekend without asking.
- With enlarged text, a phone may scroll sideways.
- A notice stays with the picture, so it's out of sight if the page is scrolled past the caption.
- An arrow shows the air that last moved. In a commotion the pressures can cross just after a move,
  so about 1 arrow in 2,000 is drawn pointing at the higher one.

## The code

It's all in site/src.

| Files | What they hold |
|-|-|
| air, rest | The rules, with their claims |
| mattress, body, sleeper, hand, pump | The things that move, with claims that they keep the rules |
| night, hours, guest, diary, visit, review | A whole night, which goes forward in fixed ticks, with its claims |
| weekend, seams | A weekend's days, limits and seams, which a night follows if it's part of one |
| play | The page's state, and what a person can do to it |
| presses | Which presses are down and which count, whatever they're aimed at |
| app, picture/, panels/ | The views |

Of Stet's own parts, it uses the look, icons, dialog and list_keys. It leaves out:

- toasts, which stacks up to three notices over the page, each with a × to press;
- shortcuts, which runs a command once for a key, where these keys are held down;
- extra/gestures, which pans and zooms a whole picture;
- extra/data_table, since the ledger is one sum and the diary is a list of sentences;
- tooltips, since every button has its label.
