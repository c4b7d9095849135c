# The Sinking Air Mattress

This page is a toy for anyone who has slept on a guest bed. It shows an air mattress, cut open so that
you can see the air move between its twelve chambers. It has a slow leak, and it's ten at night. By
the small hours it will have folded around its sleepers and rolled them into the middle, unless you
do something. At seven, everyone who has been in it reviews their stay.

## Starting it

You need Stet, and node 22.15 or later. Run this in the project's folder, and then open the address
that it prints.

    stet run --watch

### A first night

1. The clock starts as the page opens, so press **Restart** when you're ready. It's 10:00 pm, Gus and
   Mabel are asleep, and a hole in chamber 7 says "psss". The chambers have their numbers under them.
2. Within half a minute, press **Patch** and click chamber 7. The hiss stops, the figure for escaped
   air stops climbing, and the diary says "Chamber 7 is patched."
3. Press **Hand**, and click chamber 7 once more. A fist dents the bed, and the air that it pushes
   aside lifts Gus and Mabel for a moment.
4. Press **Hurry**, and wait. Within 40 seconds it's 7:00 am, and the guest book opens. Both guests
   give five stars, and Gus writes "Slept like a log. Where can I buy one?"

To see what you saved them from, press **Stay another night**. Wait a second, press **Hurry**, and
leave the hole alone. They roll into the middle, and Gus writes "You have a beautiful floor. I got to
know it well."

## How to play

The page opens in free play, where nothing is at stake.

- **Hand** presses the mattress, and you can hold or slide it. On an empty, full bed, the chamber that
  you press goes lowest. Drag a sleeper up to drop them, or down to lift the others.
- **Pin** pricks the chamber that you pick, and **Patch** patches it. A patch that the pointer puts
  one chamber from a hole goes on the hole. A tool stays chosen until you choose another.
- **Gus, Mabel, Pip** and **Biscuit** the dog each have a button that drops them on the bed or sends
  them off. Biscuit's basket does the same for him.
- **Pump** gives one stroke. The pump in the picture works for as long as you hold it.
- **Hurry** speeds up the night, and so does the clock on the wall. At seven the button becomes
  **Reviews**, which opens the guest book at once.
- **Restart** starts a new night with whoever is in bed, as the book's **Stay another night** does.
  In a weekend, it goes back to Friday.
- **Weekend** starts weekend 1, which is three nights that can be won or lost. Pressing it again goes
  back to a fresh night of free play with Gus and Mabel.

To play by the keys, Tab to the mattress, choose a chamber with the arrows, and use the tool with
Space. Tab to a sleeper, and carry them with the arrows. They drop when the last arrow is let go.

A phone on its side has the whole picture and all eleven buttons on its first screen. The air's figures
and the diary are below, and a swipe scrolls to them unless it has taken hold of something.

## The rules

These hold in free play and in a weekend, except where they say otherwise.

### The clock and the diary

- A night goes forward in *ticks*, sixty to a real second. Each tick adds a second to the bedroom's
  clock, or fifteen in a hurry, so a night takes nine minutes or 36 seconds. The times in these rules
  are by that clock, except for those under Presses.
- The diary tells of each turn and each touch of the floor, and of no others. Coming back to the floor
  within five minutes, without a turn, counts as the same touch. No entry is ever changed or lost.
- At seven the clock stops, and the diary gets its last entry. From then on nobody turns or loses
  sleep, no hole opens by itself, and nothing changes the book. Holes go on leaking, and you can still
  pump and patch.

### The air

- Air is counted in whole units, and what's inside always equals what was pumped in minus what escaped.
  The air that a mattress starts with counts as pumped in, and neither figure ever goes down.
- The air that fits in a chamber follows its whole shape. It's 10,000 units times the chamber's mean
  height over its full height, to the nearest unit. A chamber's pressure is the air that it holds
  beyond that, and the room's pressure is 0.
- Air flows only from higher pressure to lower, and in only three ways.
  - Through an opening between two chambers, it never overshoots. Some always goes if their pressures
    differ by more than 1.
  - Through a hole, it leaves exactly when the chamber's pressure is above the room's.
  - While the pump blows or tops up, it comes in exactly when the pump's pressure is above the
    chamber's.
- The openings and the holes take turns, and no tick skips one. Each goes by the pressures as its turn
  comes.

### Holes and patches

- A chamber can have one hole. A pin opens one, even through a patch, and only a patch closes one.
  Each works on the chamber that it's given, and on no other.
- A night of free play starts with a hole in chamber 7, and patches never run out. Only a weekend's
  seams and peeling open a hole without a pin.

### The sleepers

- A sleeper turns over only while some part of them touches the floor, and each turn needs an earlier
  touch of its own. The dog keeps the same rule. Touching means being within the fabric's thickness of
  the floor, which is 1/160 of the mattress's height.
- Between ticks, nothing that you do turns, moves or replaces a sleeper who stays in bed.
- A sleeper faces the side that they're lying on, except while they swing over in a turn.
- Rolling into the middle tips a sleeper by less than 45 degrees, and leaves their head and feet tilted
  toward the side that they're lying on.
- A guest who gets up and comes back starts on their first side again, as everyone does on a new night.
  That's a new stay, and not a turn.

### The reviews

- Everyone who was in bed before seven writes exactly one review, which covers all of their stays that
  night. Nobody else writes one, and the order is Gus, Mabel, Pip, Biscuit.
- A guest gives stars if their stays add up to an hour or more. The floor costs them some of the five,
  and more the more often they turned. After a shorter time, their review says "Too short a stay to
  rate", and still says whether they met the floor.
- A guest who is out of bed at seven adds when they last left, as in "Left at 6:45 am."
- The line about the sofa is only for a night when nobody was in bed at all.

### A weekend

Free play has none of these rules.

- **There are three nights.** Friday has Gus and Mabel, Saturday adds Pip, and Sunday adds Biscuit.
  Nobody can be dropped in or sent off. Friday's mattress is full and whole.
- **There's one mattress.** The book leads on to the next night, which takes the air, the holes, the
  patches and the tin as they stand at that moment, though air moves between the chambers as the guests
  settle. That night starts at 10:00 pm with a new diary, the pump at rest and nobody woken. Earlier
  reviews and stars don't change.
- **Top up and go on** is in Friday's and Saturday's books. It first fills the mattress back up to
  Friday's 128,400 units or a little over, to at most 131,400, and changes nothing else. It's instant,
  lets no air escape, and works however flat the mattress is and however many holes are open. The new
  air counts as pumped in. A mattress that's fuller already keeps what it has.
- **Two seams give way each night,** at different whole minutes from 10:10 pm to 3:00 am. The six are
  in six different chambers. The weekend's number alone decides where and when, and each weekend differs
  from the last. A seam opens a hole even through a patch. Where there's one already, nothing happens.
- **The tin has three patches** for the whole weekend. You can close any hole until it's empty, and
  only that uses one. A patch that's pricked, split or peeled is lost, so the patches in the tin, on the
  mattress and lost always add up to three.
- **A patch strains** while its chamber's pressure is above 1,200, which is marked on the pressure
  scale. It peels off after five unbroken minutes of that. A new patch starts with no strain, and so
  does a new night.
- **Guests can be woken.** Everyone is awake while the pump blows, and so is a guest who's being held.
  They sleep 20 minutes after that ends, and overlaps count once. A review gives the whole minutes awake,
  if there are any, and each full hour takes off a star, down to one.
- **Hurry ends** when a seam gives way, a patch peels or the pump blows.
- **The stars add up.** The top of the picture shows the weekend's number, the day, the tin and the
  stars so far, which count from seven each morning. Sunday's book has the verdict, which is each night's
  stars and their total out of 45. From there you can try the same weekend again, or go on to the next.
- **The caption gives the goal** in place of Hand's hint, for Friday's first ten minutes.

### Presses

The page can't know which presses are meant, so it keeps these rules.

- **The book opens by itself** once a night, when 1.5 seconds have passed since seven, and since your
  last click, tap, key or hold ended, anywhere on the page.
- **For 0.75 seconds after the book opens or closes,** however that came about, a click, a tap, Enter
  or Space does nothing, anywhere on the page. It isn't saved for later, even if it's held for longer.
  Tab, Escape and scrolling still work, and the night runs on.
- **The outline and the caption show what a click would do now,** whatever has moved. While a chamber
  is outlined under the mouse, a click uses the tool on that chamber and on nothing else. None is
  outlined with Hand over a sleeper, or in those 0.75 seconds. While the mattress has the focus, the
  outline shows where Space would land, and the keys take it from the mouse until that moves again.
  Their outline is left off a chamber that's under the mouse, if a click there would go elsewhere.
- **A notice never covers anything that can be pressed,** and moves nothing. It says why a pin or a
  patch did nothing. Only the newest shows, for five seconds, and a screen reader announces it. It's
  in the caption, or on the bedroom's left wall if the caption is below the window. A narrow caption
  makes room by giving just its chamber's number.

## What's proved and what's only tested

The proofs are about the simulation. **What the page draws and what a click does are only tested.**
That takes in the controls, the layout, the rules under Presses, and all of the motion.

| Subject | These are proved | These are only tested |
|-|-|-|
| The clock | It gains what it should. At seven it stops, as do turns, seams, peeling and changes to the book, while leaks go on. | A seam or a peel ends Hurry. |
| The diary | No entry is changed or lost, and none follows the morning's. | It has the right entries, including the morning's, in the right words. |
| The air | Every rule holds. The one for what fits assumes a skin between the floor and a million units up. | The skin stays there, and air moves at the right speed. |
| Holes | Only a pin, a seam or a peel opens one, and only a patch closes one. A tool changes just its own chamber. | Free play starts with its hole. |
| The sleepers | Every rule holds for one stay in bed. | They do turn, at the right time, and they stay on the bed. |
| The reviews | The right guests write one and give stars, and their time in bed is counted to the second. | The order, the words, the time of leaving and the floor's cost in stars are right. |
| A weekend | The guests, the tin and the choice of seams keep their rules. Going on keeps what it should, and a top-up adds the right amount. | Weekends 1 and 2 have their own seams, and the stars are added up rightly. A top-up finishes, and leaves the guests still, asleep and off the floor. |
| Seams, peeling and waking | Each second keeps their rules, and each hour awake costs its star. Free play has none of the three. | Over a whole night, no seam is missed, nothing else clears a strain, and no time awake goes uncounted. |

No proved rule relies on a check at run time. The claims about what stays the same are on the types
Air, Mattress, Sleeper and Night, so they cover any method that's added later. They don't cover
replacing one of those values whole, as Restart does with the night.

## Limits

- Stet's pages are experimental, and this one has been tried only in Chromium, with touch emulated. No
  screen reader was tried, so the test is only that a notice comes into a status region.
- The physics is a cartoon's, and is tuned by eye.
- A very long diary slows the drawing. At 1366 by 768, with a hole leaking, the page drew 60 frames a
  second with 2 entries, 40 with 100, 25 with 300 and 10 with 1,000. A Sunday that's left alone has
  about 85.
- Hurrying speeds up the clock and the leaks, but not the motion, so it can change the ending. Left
  alone, 11 of the 15 sets of guests have someone give one more star when hurried. So a weekend left
  alone earns 11 stars if it's hurried, and 9 if it isn't.
- A seam or a peel ends Hurry when its tick is over, which is up to 14 seconds later by the clock.
- A top-up lets no air out. So a mattress that you've pumped too hard stays so, and its patches may
  peel five minutes into the night, as they would without one.
- Each click of Patch counts, so a double click can patch two neighboring holes.
- Pin and Patch act as a finger lands, even if it then swipes or pinches.
- Restart, Weekend and a reload end a weekend without asking.
- With enlarged text, a phone may scroll sideways.
- A notice stays with the picture, so it's out of sight if the page is scrolled past the caption.
- An arrow shows the air that last moved. In a commotion the pressures can cross just after a move,
  so about 1 arrow in 2,000 is drawn pointing at the higher one.

## The code

    stet prove    # proves the claims, in about a minute
    stet test     # runs the tests, many of them in Chromium, in about ten minutes

The code is all in site/src. A file's tests and styles are beside it, under the same name, and the
page's frame is styled in site/style.css.

| Files | What they hold |
|-|-|
| air, rest | These have the rules for air and for turning over. |
| mattress, body, sleeper, hand, pump | These are the things that move. |
| night | This is a whole night and its ticks. Its type lists the claims that every method keeps. |
| night/ | The night has a part for each subject, with its code and claims: sleepers, holes, wear, waking, records and days. |
| hours, guest, diary, visit, review | These tell the time, name the guests, and word the diary and the reviews. |
| weekend, seams | These have a weekend's days, limits and seams. The tests of whole weekends are in weekend.tests. |
| play, play/ | These keep tonight's night ticking, and pass it what the buttons, the tools and the holds do. |
| book, presses, notices | These know when the book opens, which presses are down and which count, and what notice is showing. |
| app, panels/ | These draw the page, the caption, the buttons, the side panels and the guest book. |
| picture/ | This draws the bedroom, starting from scene. In it, targets decides what gets a click, aim decides what's outlined, and keyboard lets the keys act as a pointer. |
| helpers.tests, layout.tests, first_night.tests | These have the page tests' shared steps, the tests of the layout, and the first night above. |

Claims, spec functions and the tests' slow models write out their own numbers and steps, such as
`9 * 3600` for seven o'clock and `1200` for a straining patch, even where the code has a constant or a
function that looks the same. Please keep them apart. If they shared one, a slip in it would change
both the code and its check, and nothing would fail.

Of Stet's own parts, the page uses the look, icons, dialog and list_keys. It leaves out these:

- toasts stacks up to three notices over the page, each with a × to press.
- shortcuts runs a command once for a key, and these keys are held down.
- extra/gestures pans and zooms a whole picture, and this one stays put.
- extra/data_table isn't needed, since the ledger is one sum and the diary is a list of sentences.
- tooltips isn't needed, since every button has its label.
