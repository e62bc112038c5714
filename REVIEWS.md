# Reviews

## 2027-01-09, at 2845fd3

Tried on the page, in Chromium: all nine demos, keys in both dialogs, double clicks, two fingers,
a push let go off the canvas, reloads, a hidden tab, two tabs, full and damaged storage, 300 random
steps, and screens of 320x568 and 568x320. Tried on the rules: 6,000 sloppy dives, and their own
tests as JavaScript. No proved rule was broken, and nothing panicked. No real phone was tried.

### Bugs

**1. On a touch screen, Start over and Surface do nothing while another finger is down.**

- Input: on a touch screen of 800x380, tap Dive. After a second, keep one finger on the sea, as she's
  steered, or on Hold to push. Tap Start over with a second finger, and then lift the first.
- Right answer: a new dive, with 30.0 s of air, a calm sea and "1 breath". The ticket says "at any
  moment of the player's dive", and has a rule for a push that's still held. The game is played with
  two thumbs, and Hold to push is made for a second finger.
- What it did: nothing. The air went on down, the count stayed at "0 breaths", and a ripple that was
  being pushed stayed on its way. A tap on Surface is lost in the same way. With no other finger
  down, both work. Start over did the same at 375x553, and in the released site.

**2. A set that's on time, and loses only for short pushes, is told to tighten its timing.**

- Input: at Hush, hold each push for 1.0 s of the full 1.2 s, all from 12 m: ripple at 3 s, chop at
  6.6 s, roller at 9.3 s and swell at 13 s. Then press Surface and Skip ahead.
- Right answer: advice to hold the pushes longer. The same dive wins with whole pushes, and timing
  can't save it: none of 25,000 timings of these four waves, up to 0.6 s either way, tipped the crate.
- What it did: the crate slid 1.9 m of 3.5 m, and the card said "That was close. Tighten the timing
  a little more.", while the chop, roller and swell each read "On time". Pushes of 1.05 s get the
  same advice. Pushes of 0.95 s rightly get "Hold the ripple until its dial is full."

### For the owner to decide

These look deliberate, or are small, but a player could mind them.

- **A double click on Start over takes two breaths,** one for a dive that had only just begun. In a
  demo it takes one, before the player has played.
- **Starting over can win unseen,** as README.md's question says. The count drops to "0 breaths", and
  nothing says why.
- **A reload drops a winning set that hasn't landed,** and its stars. A reload while she's under also
  costs no breath, so any floe can be won "in 1 breath".
- **A second tab at the same floe hides breaths.** With two open at First light, take five breaths in
  one and win in the other. The best is saved as "1 breath".
- **One damaged score hides every star,** with no warning, and the next win starts a new logbook. The
  old text is kept in storage as `logbook.unread`. This took an edit by hand.
- **R goes by its place on the keyboard,** though How to play just says "press R". By reading, the
  letter R does nothing on Dvorak, and swims down a lane on Colemak.
- **A win can be marked far from the floe.** At First light, roller 33.5 m, 1.5 s and surge 40 m,
  3.45 s win with "Two waves met 17 m short of the floe". That was 3 of 1,804 sloppy wins.
- **Hush says "It takes four waves to shift this crate",** but roller, surge and swell from 20 m, at
  3 s, 4.75 s and 6.45 s, slide it 3.3 m. They tip the pup, and no win with three was found.
- **On a short screen, How to play opens scrolled to its end,** with all four steps out of sight at
  568x320.
