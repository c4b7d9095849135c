# Reviews

## 2027-01-08, at 7c40479

Two bugs, both from pressing one of the book's buttons twice. I found none in the air, the turning,
the seams or the reviews.

### Bugs, worst first

**1. Pressing "Top up and go on" twice can throw the whole weekend away.**

- Input, on an upright phone at 390 by 800: in weekend 1, patch the first three holes as they open,
  and top up after Friday. In Saturday's book, with 19 stars so far, tap the middle of "Top up and
  go on", and tap the same spot again 0.35 seconds later.
- Right answer: Sunday starts with 19 stars and three patches on the bed. The host chose only to go
  on, and topping up "changes no hole, patch, review or star".
- What it did: the second tap pressed Restart. It was Friday at 10:00 pm with 0 stars. Nothing asked
  first, and two nights, which take 18 minutes unhurried, can't be got back. Gaps of 0.4, 0.5 and 0.6
  seconds did the same, and 0.1 and 0.25 were safe.
- By keys, at 1366 by 768: click Weekend and leave Friday alone. In its book, Tab to "Top up and go
  on", and press Enter twice, 0.15 seconds apart. Saturday should start. The second Enter pressed
  Weekend, which left the weekend for free play. Holding Enter down was safe.

**2. A double click on "Top up and go on" or "On to Saturday" wakes a guest or makes a hole.**

- Input, at 1920 by 1080: in weekend 1, patch Friday's two holes as they open, and choose Hand. In
  the book, double-click the middle of "Top up and go on", with 0.12 seconds between the clicks.
- Right answer: Saturday starts with everyone asleep and the same holes, since a top-up changes no
  hole and "costs nobody any sleep".
- What it did: Saturday's diary said "10:00 pm Mabel is picked up, and wakes.", and her review said
  "Awake for 20 minutes."
- At 1366 by 768, leave Friday alone and unhurried, with Pin chosen. The same double click gave
  "10:00 pm Chamber 12 springs a leak." With Hand, one on "On to Saturday" woke Mabel.

### For the owner to decide

I saw each of these. They're allowed by README.md or may be meant, but each can cost a player.

- **Should a top-up let air out of a bed that's too hard?** This is under Limits. Patch both of
  Friday's holes, give six strokes after seven, and top up. Saturday starts with about 149,000 units,
  where the ticket allows 131,400, and both patches peel at 10:05. Nothing in the book warns of it.
- **Should a double click spend two patches?** With holes in chambers 5 and 6, a double click on 5
  patches both, since a patch goes on a hole one chamber away. The tin goes from three to one.
- **Should a swipe use the tool?** At 844 by 390, with Pin chosen, a swipe up from chamber 7 to read
  the diary scrolls the page, and also pricks the chamber.
- **Should a weekend be so easy to lose?** Restart, Weekend and a reload each end it without asking.
  Restart is next to Hurry. README.md doesn't say that a reload does.

### What I tried

The built page in Chromium, by mouse, touch and keys, from 320 by 568 to 2560 by 1440. Most nights
were sped up by feeding the page its frames faster. I didn't try a real phone or another browser.

- Four whole weekends on the page. The seams kept their rules, each turn had a touch of its own, and
  the reviews and the verdict agreed with the diary.
- 1,200 random presses, drags and keys. The air's figures always added up, no hold stuck, and the
  page logged no error.
- A pin on every chamber and a patch on every hole of a sagging bed, on three screens. Each landed
  where it was aimed. Letting go outside the picture ended each kind of hold.
- Going on from 40 mattresses of 22,000 to 128,400 units, with and without a top-up. Each top-up gave
  128,400 to 128,417 units, with everyone asleep and well off the floor.
- README.md's figures: 36 seconds for a hurried night, 11 stars for a hurried weekend, and 11 of the
  15 sets of guests changed by hurrying. All held.
- Two slips in a scratch copy, to see where the proofs stop: counting one star for each review in a
  night's total, and having Hurry clear a patch's strain. Every claim was still proved.
