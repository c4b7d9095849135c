# Reviews

## 2027-01-08, at 7c40479

Two bugs, both from pressing one of the book's buttons twice. I found none in the air, the turning,
the seams or the reviews.

### Bugs, worst first

**1. Pressing "Top up and go on" twice can throw the whole weekend away.**

- Input, on an upright phone at 390 by 800: in weekend 1, patch the first three holes as they open,
  and top up after Friday. In Saturday's book, with 19 stars so far, tap the middle of "Top up and
  go on", and tap the same spot again 0.35 seconds later.
- Right answer: Sunday starts with 19 stars and three patches on the bed. The host chose only to go
  on, and topping up "changes no hole, patch, review or star".
- What it did: the second tap pressed Restart. It was Friday at 10:00 pm with 0 stars. Nothing asked
  first, and two nights, which take 18 minutes unhurried, can't be got back. Gaps of 0.4, 0.5 and 0.6
  seconds did the same, and 0.1 and 0.25 were safe.
- By keys, at 1366 by 768: click Weekend and leave Friday alone. In its book, Tab to "Top up and go
  on", and press Enter twice, 0.15 seconds apart. Saturday should start. The second Enter pressed
  Weekend, which left the weekend for free play. Holding Enter down was safe.

**2. A double click on "Top up and go on" or "On to Saturday" wakes a guest or makes a hole.**

- Input, at 1920 by 1080: in weekend 1, patch Friday's two holes as they open, and choose Hand. In
  the book, double-click the middle of "Top up and go on", with 0.12 seconds between the clicks.
- Right answer: Saturday starts with everyone asleep and the same holes, since a top-up changes no
  hole and "costs nobody any sleep".
- What it did: Saturday's diary said "10:00 pm Mabel is picked up, and wakes.", and her review said
  "Awake for 20 minutes."
- At 1366 by 768, leave Friday alone and unhurried, with Pin chosen. The same double click gave
  "10:00 pm Chamber 12 springs a leak." With Hand, one on "On to Saturday" woke Mabel.

### For the owner to decide

I saw each of these. They're allowed by README.md or may be meant, but each can cost a player.

- **Should a top-up let air out of a bed that's too hard?** This is under Limits. Patch both of
  Friday's holes, give six strokes after seven, and top up. Saturday starts with about 149,000 units,
  where the ticket allows 131,400, and both patches peel at 10:05. Nothing in the book warns of it.
- **Should a double click spend two patches?** With holes in chambers 5 and 6, a double click on 5
  patches both, since a patch goes on a hole one chamber away. The tin goes from three to one.
- **Should a swipe use the tool?** At 844 by 390, with Pin chosen, a swipe up from chamber 7 to read
  the diary scrolls the page, and also pricks the chamber.
- **Should a weekend be so easy to lose?** Restart, Weekend and a reload each end it without asking.
  Restart is next to Hurry. README.md doesn't say that a reload does.

### What I tried

The built page in Chromium, by mouse, touch and keys, from 320 by 568 to 2560 by 1440. Most nights
were sped up by feeding the page its frames faster. I didn't try a real phone or another browser.

- Four whole weekends on the page. The seams kept their rules, each turn had a touch of its own, and
  the reviews and the verdict agreed with the diary.
- 1,200 random presses, drags and keys. The air's figures always added up, no hold stuck, and the
  page logged no error.
- A pin on every chamber and a patch on every hole of a sagging bed, on three screens. Each landed
  where it was aimed. Letting go outside the picture ended each kind of hold.
- Going on from 40 mattresses of 22,000 to 128,400 units, with and without a top-up. Each top-up gave
  128,400 to 128,417 units, with everyone asleep and well off the floor.
- README.md's figures: 36 seconds for a hurried night, 11 stars for a hurried weekend, and 11 of the
  15 sets of guests changed by hurrying. All held.
- Two slips in a scratch copy, to see where the proofs stop: counting one star for each review in a
  night's total, and having Hurry clear a patch's strain. Every claim was still proved.

## 2027-01-08, a second look, at 4efea19

Two more bugs, both where the page changes under a finger or a mouse that hasn't moved. The code is
the same as above, so those two bugs are still open. I found none in the air, the turning, the seams
or the reviews.

### Bugs, worst first

**3. The book opens under a host who is pumping, and the next stroke presses one of its buttons.**

- Input, on a tablet at 1024 by 768, in real time: in weekend 1, hurry, patch the first three holes as
  they open, and top up after Friday. From seven on Saturday, tap Pump every 0.6 seconds or so.
- Right answer: the bed fills, and it stays Saturday until the host chooses to go on. README.md says
  that until then "the host can still pump and patch", and seven is when pumping stops costing sleep.
- What it did: the book opened by itself, and the third tap, 2 seconds after seven, pressed "On to
  Sunday". Sunday started with about 65,800 units, and Gus met the floor at 10:01 pm. Saturday's
  reviews had shown for half a second, and neither they nor the top-up could be got back.
- The same taps on Sunday lose the verdict. At 844 by 390 they pressed "Next weekend", and a weekend
  of 25 stars was gone before it could be read. With a mouse at 1280 by 720 they pressed "Try again".
- At 667 by 375 on Friday, and at 844 by 390 on Saturday, they pressed "Top up and go on". Tapping
  every 0.4 seconds did the same. So did two taps on Reviews, 0.4 seconds apart, at 667 by 375.

**4. Under a mouse that's at rest, the tool can land somewhere other than the outlined chamber.**

- Input, at 900 by 600: in a weekend, choose Pin, and scroll down 100 pixels. Put the mouse at 268,
  341 in the window, which outlines chamber 3. Turn the wheel back to the top, and click without
  moving the mouse.
- Right answer: the hole is in whichever chamber is outlined. README.md says "a tool lands on the
  outlined chamber".
- What it did: the outline, the pin and the caption stayed on chamber 3, and the diary said "Chamber 2
  springs a leak." In the same way, 4 pricked 3, and 10 pricked 11.
- Without scrolling, at 1366 by 768: start weekend 1 with Hand, and rest the mouse on top of chamber
  6. By 3:00 am Gus has rolled under it, but chamber 6 is still outlined and in the caption. A click
  gave "Gus is picked up, and wakes."

### For the owner to decide

- **Should a notice's × be on top of Weekend?** At 390 by 664, "Chamber 1 has no hole to patch." covers
  the bottom row of buttons for five seconds. A tap on its × just after it has gone leaves the weekend
  for free play, and so did two taps 0.4 seconds apart. At 667 by 375, three notices hide the sleepers.
- **Should a pinch use the tool?** At 390 by 664, with Pin chosen, spreading two fingers on the bed
  doesn't zoom, and pricks a chamber under each finger.
- **Does a long diary need to stay smooth?** At 1366 by 768, with a hole leaking, the page drew 60
  frames a second with 2 entries, 40 with 100, 25 with 300 and 10 with 1,000. I made those by pressing
  Pip. A Sunday that's left alone has about 85.
- **Should a phone allow larger text?** With the browser's text at 24 pixels in place of 16, the page
  and the book both scroll sideways at 390 by 800.

### What I tried

The built page in Chromium, with touch emulated, and the rules through tests in a scratch copy. Bug
3's runs at 1024 by 768 and of 25 stars, and bug 4's scrolling, were in real time. Most other nights
were sped up by feeding the page frames. I didn't try a real phone or another browser.

- Weekends 1 to 30, unhurried, with a top-up each morning. All 180 seams gave way, no patch peeled, and
  nobody was jolted except by their own turn.
- 300 nights of rough handling with four guests. The diary agreed with every touch and turn, everyone
  stayed on the bed, and the skin stayed between 0 and 245 high.
- Dropping each guest on a full bed beside every set of the others, which put nobody on the floor.
  Piling one guest on another at the end of the bed didn't keep them off it for a night.
- Frames at six rates from 24 to 240 a second, which all gave the same clock and the same air. With the
  processor slowed six times, the clock kept time, and a top-up with twelve holes took under a second.
- Two and a half hours' worth of frames on one page, in which its memory didn't grow.
- Two fingers, two mouse buttons, turning the phone in mid-drag, and Enter held through seven and
  through a top-up. No hold stuck, and the page logged no error.
- 36 window sizes from 280 by 653 to 3840 by 2160, with the book open and shut, and forced colors. At
  the usual size of text, no button's label was cut off.
