# Reviews

## 2027-01-09, at 2845fd3

Tried on the page, in Chromium: all nine demos, keys in both dialogs, double clicks, two fingers,
a push let go off the canvas, reloads, a hidden tab, two tabs, full and damaged storage, 300 random
steps, and screens of 320x568 and 568x320. Tried on the rules: 6,000 sloppy dives, and their own
tests as JavaScript. No proved rule was broken, and nothing panicked. No real phone was tried.

### Bugs

**1. On a touch screen, Start over and Surface do nothing while another finger is down.**

- Input: on a touch screen of 800x380, tap Dive. After a second, keep one finger on the sea, as she's
  steered, or on Hold to push. Tap Start over with a second finger, and then lift the first.
- Right answer: a new dive, with 30.0 s of air, a calm sea and "1 breath". The ticket says "at any
  moment of the player's dive", and has a rule for a push that's still held. The game is played with
  two thumbs, and Hold to push is made for a second finger.
- What it did: nothing. The air went on down, the count stayed at "0 breaths", and a ripple that was
  being pushed stayed on its way. A tap on Surface is lost in the same way. With no other finger
  down, both work. Start over did the same at 375x553, and in the released site.

**2. A set that's on time, and loses only for short pushes, is told to tighten its timing.**

- Input: at Hush, hold each push for 1.0 s of the full 1.2 s, all from 12 m: ripple at 3 s, chop at
  6.6 s, roller at 9.3 s and swell at 13 s. Then press Surface and Skip ahead.
- Right answer: advice to hold the pushes longer. The same dive wins with whole pushes, and timing
  can't save it: none of 25,000 timings of these four waves, up to 0.6 s either way, tipped the crate.
- What it did: the crate slid 1.9 m of 3.5 m, and the card said "That was close. Tighten the timing
  a little more.", while the chop, roller and swell each read "On time". Pushes of 1.05 s get the
  same advice. Pushes of 0.95 s rightly get "Hold the ripple until its dial is full."

### For the owner to decide

These look deliberate, or are small, but a player could mind them.

- **A double click on Start over takes two breaths,** one for a dive that had only just begun. In a
  demo it takes one, before the player has played.
- **Starting over can win unseen,** as README.md's question says. The count drops to "0 breaths", and
  nothing says why.
- **A reload drops a winning set that hasn't landed,** and its stars. A reload while she's under also
  costs no breath, so any floe can be won "in 1 breath".
- **A second tab at the same floe hides breaths.** With two open at First light, take five breaths in
  one and win in the other. The best is saved as "1 breath".
- **One damaged score hides every star,** with no warning, and the next win starts a new logbook. The
  old text is kept in storage as `logbook.unread`. This took an edit by hand.
- **R goes by its place on the keyboard,** though How to play just says "press R". By reading, the
  letter R does nothing on Dvorak, and swims down a lane on Colemak.
- **A win can be marked far from the floe.** At First light, roller 33.5 m, 1.5 s and surge 40 m,
  3.45 s win with "Two waves met 17 m short of the floe". That was 3 of 1,804 sloppy wins.
- **Hush says "It takes four waves to shift this crate",** but roller, surge and swell from 20 m, at
  3 s, 4.75 s and 6.45 s, slide it 3.3 m. They tip the pup, and no win with three was found.
- **On a short screen, How to play opens scrolled to its end,** with all four steps out of sight at
  568x320.

## 2027-01-09, a second look, at 3af4185

Tried on the released site, in Chromium: a stylus, turning a phone in mid-dive, a finger that's still
down as Hold to push goes away, the mouse's way to the header, R from the slider and the switch,
blocked storage, the Back button, three other locales, large text, forced colors, reduced motion,
the notes that are played, windows from 320x256 to 3440x1300, and 180 restarts in a row. A separate
model of the waves tried 2,000 timings of every choice of two or more lanes at every floe, and each
dive below was then played on the page. Nothing panicked, and no star or breath was lost. No real
phone or stylus was tried. The code hasn't changed since the review above, so its two bugs stand.

A run such as "ripple 12 m, 3 s" is a whole push at 3 s, with the pointer in that lane at 12 m.

### Bugs

**1. The advice says that lanes can't win "even on time", and the same lanes then win on time.**

- Input: at All together, ripple 12 m, 3 s; chop 12 m, 6.6 s; roller 12 m, 9.3 s; surge 12 m, 11.2 s.
  Press Surface and Skip ahead. Then play it again, with the surge at 11.38 s.
- Right answer: after the first dive, nothing that rules these lanes out. Only the surge was off, by
  0.2 s, and the player is sent away from a set that can win.
- What it did: the first card said "Even on time, these waves are too weak. Try more lanes, or deeper
  ones." The second dive won with two stars, and the chop, roller and surge each read "On time".
  It's a narrow win: with the surge at 11.35 s, also "On time", the crate stops at 3.4 m of 3.5 m.
- Ripple, roller, surge and swell get the same advice there. They won with every crest within 4 ms
  of the first: ripple 12 m, 3 s; roller 8 m, 8.395 s; surge 12 m, 11.285 s; swell 18 m, 13.955 s.
  In the model, they win 47% of the dives whose cards would all read "On time", and the first four
  lanes win 25%.
- At The nursery, ripple 20 m, 3 s and surge 20 m, 10.1 s get "Even on time, these waves tip the pup.
  Try other lanes." With the surge at 10.22 s, it reads "On time", and the dive wins two stars.

**2. The button on the notice that saving failed can hardly be read.** This is a small one.

- Input: with the site's storage blocked, on a touch screen of 800x380, tap Dive and then Start over.
- Right answer: a notice whose button can be read, since it has to be dismissed to see the air.
- What it did: "Your changes couldn't be saved on this device." covered the air and most of Surface.
  Its Dismiss was near-black on dark blue, at a contrast of 1.7 to 1. The button does work.

### For the owner to decide

- **Moving the mouse to the header ends the dive.** It crosses the sky, which steers her up. Raise a
  ripple, click How to play and press Escape: she surfaces, with four lanes unused, and takes a breath.
- **A stylus pushes whenever it touches the sea.** On a tablet, the card says "Touch the sea to swim.
  Hold the blue button to push." One tap to steer deeper spent the ripple's lane on a push of 0.1 s.
- **Hush says "all five would tip the pup", but five can win,** with every card "On time": ripple
  12 m, 3 s; chop 10 m, 6.025 s; roller 10 m, 8.795 s; surge 13 m, 11.49 s; swell 19 m, 14.16 s.
- **Whole pushes that all read "On time" can be told to tighten the timing.** At Hush, chop 12 m, 3 s;
  roller 13 m, 5.945 s; surge 17 m, 8.625 s and swell 23 m, 11.115 s tip the pup. Tighter timing does
  win, but no card shows which wave is off.
- **"The crate didn't move" can be followed by "That was close".** At All together: chop 12 m, 3 s;
  roller 12 m, 5.2 s; surge 12 m, 8.2 s; swell 22 m, 10.4 s.
- **A push that the air cut short is blamed on letting go.** At Short of breath, chop 24 m, 2 s;
  roller 32 m, 5.9 s and swell 34 m, 8.9 s get "Hold the swell until its dial is full.", though it
  was held throughout. The card doesn't mention the air.
- **With the browser's text at 24 px, on a screen of 375x553,** How to play is off the right edge, and
  the opening card leaves no sea in view.
- **In forced colors with a light theme,** the replay's line of the tilt is white on near-white.
