# Make the Waves Meet

A game on a 2D canvas. You swim an orca under a calm polar sea, and she has one breath to rock a
crate of fish off an ice floe. No wave can do that alone. But long waves outrun short ones, so she
can send a slow ripple first and a fast swell after it, and have them get there together. A replay
then takes the sea apart, with each wave in its own color, and marks where they met.

    stet run --watch    # serves it at http://127.0.0.1:8080
    stet test           # the page tests need Chromium
    stet prove
    stet release        # writes the site to site/dist

It's written in Stet, whose pages are experimental. It has only been tried in Chromium.

## How to play

| | Swim | Push | Start over |
|-|-|-|-|
| Mouse | Point | Hold the button | Click Start over |
| Keys | Arrows or WASD | Hold Space | Press R |
| Touch | Touch the sea | Hold the blue button | Tap the round arrow |

Push in a shallow lane to raise a short wave. Then go deeper, and push again as that lane's ring
passes over her. **Show me** plays a winning dive, and its hints say what she's doing. There are
nine floes, with three stars each: for the crate, for crests that arrive within 0.3 s of each other,
and for a win with the rings off. Stars and breaths are kept in the browser.

**Start over**, in the strip below the sea, or **R** starts a new dive at the same floe at once,
with no card or replay, and with the rings as they were. In a demo, either starts your own dive. On
a card, R does what Dive, Dive again or Play again does. It does nothing in a dialog, or with Ctrl,
Alt or Meta. One press starts one dive, however long it's held, and a push that's still held raises
nothing until it's pressed afresh.

A finger on the sky sends her up at once. A mouse does so once it has stayed there for one second of
play without a break, and until then she keeps her course. If it leaves sooner, or the keys take
over, she stays under. A stylus counts as a mouse while it hovers, and as a finger while it touches.

Every button answers a tap once, whatever other fingers are down. A finger isn't a tap if it slides
off the button, even if it comes back, or if it scrolls or zooms the page.

At the last three, a seal pup sleeps on a second floe that the waves pass first. It slides and falls
by the crate's rules, and if it falls, before the crate or after, the dive is lost. So choose waves
that are still apart at the pup, and together at the crate. Stars, rings and the marked meeting go
by the crate's floe, which is "the floe" below.

After a loss with two or more waves, the advice first judges her lanes, as fully grown waves whose
crests reach the floe together. If those would lose, it also tries every mix of each faster crest
being 0.05 s early, exact or 0.05 s late against the slowest. If any mix wins, it says that these
lanes can win, but only just. Otherwise it says that they tip the pup, or else that they're too
weak. That's all that it tries, so other timings or shorter pushes may still win. Only if her lanes
would win exactly on time does it speak of her timing or her pushes.

It then names the wave that's most off, if that's by more than 0.6 s, or else the first push of less
than 1 s. Failing that, if the same waves would have won with whole pushes, it names the first short
one. If not, and every card reads "First wave" or "On time", it says that these lanes can win, but
only just. Otherwise it tells her to tighten the timing.

## What the brief left open

- There are five lanes, and each gives one wave a dive. Otherwise she could stack copies of one
  wave, and its speed wouldn't matter. For the same reason, a run has to start 30 m or more from the
  middle of the floe.
- A wave is one crest between two troughs. It keeps its shape, and moves at the speed of a crest in
  deep water, √(gλ/2π), on every floe. In a real sea, a group of waves spreads out, and travels at
  half that speed.
- The motion that counts against the crate's grip is the floe's tilt. The crate doesn't coast.
- Surfacing ends the set. She comes up when you steer her up or press Surface. She also does when
  she's out of air or lanes, when the crate or the pup falls, or 4 s before her last wave arrives.
- Both floes are solid. Between a floe's edges, and less than 4 m outside either one, her middle
  stays at least 4 m deep. Steered at it, she ducks under. Sent up from there, she swims clear on
  the side that she's nearer to, and watches from that side, which may be between the two floes.
- Each dive starts on a calm sea, with the crate and the pup in the middle of their floes.
- Each floe keeps its own count of breaths until its crate is won, through reloads and visits
  elsewhere. A breath is saved as she surfaces, and a demo changes no count. A win records the whole
  count, with the breath that ends that dive, and the floe's next hunt starts from none.
- A win is saved as the crate falls. Where there's a pup, it waits until the tail of every wave is
  past the far edge of the pup's floe, and until then nothing announces it: there's no "Overboard!",
  and the fish don't come to her. Choosing another floe before a win brings her up and plays the
  dive out, so it can still win, and that breath belongs to the floe that she's leaving. Closing the
  page before then drops the dive, and adds no breath if she's still under.
- Starting over brings her up and plays the dive out too. So that dive takes one breath, and can
  still win, in which case its stars are saved, with no card, and the new dive counts from none.
- If the pup fell, the replay opens 3 s before that and stops there. Otherwise it does so for the
  meeting.
- No card covers the pup or "They met here". Where the card is in that label's way, the label goes
  to the foot of its beam. With a pup, the card keeps to the pup's left, or goes above or beside the
  sea if the window is too narrow for that.
- A tab reads a floe's count when it arrives there, and counts on from that. Tabs at different floes
  never disturb each other. At the same floe, the last to save stands. If saving fails, the page
  says so.
- From afar, heights are drawn larger than distances, so the floe looks steeper than its tilt.

## The rules, and how they're checked

The rules are in site/src/rules, in whole millimeters and milliseconds. A dive moves on in ticks of
5 ms, and its replay has a frame for each. The proofs take the tables of lanes and floes as given,
and don't rule out a crash or a hang. Some sums and indexes are checked at run time, but none of the
rules below is.

Two gaps apply to all of the rules:

- No proof covers a pixel, the buttons and keys, the browser's storage, or the code in game.stet,
  stage.stet, breaths.stet and replay.stet that passes presses, time and saved counts on to the
  rules. Those are tested in Chromium, where the canvas is read back at chosen moments of chosen
  dives.
- Pressing Surface, starting over and choosing another floe all send her up. It's only tested that
  this leaves her waves as they were, so that they can still win.

**The surface is the sum of the waves in the replay.**

- Proved: the sea's height is exactly the sum of its waves. No tick takes a wave away, or changes
  the surface at an earlier moment. The replay asks for one colored layer for each wave and no
  others, from the same sea and moment as its surface.
- Only tested: how those layers are drawn. Their lines add up to the surface's on generated seas.
  On the canvas, each of five waves is where it should be in the replay, and the surface is their
  sum there and in the dive.

**Each wave travels at the speed that its length sets.**

- Proved: the speed is √(gλ/2π) to a millimeter a second, and a deeper lane's wave is longer and
  faster. A wave starts where she is, in the lane of her depth. At every moment its crest has gone
  as far as its speed takes it, and is its highest point. Once she lets it go, the whole shape moves
  by that speed in every second.
- Only tested: its troughs are one length apart, a push does raise it, and the page keeps real time
  at 10, 60 and 144 frames a second.

**The crate slides only when the floe's motion overcomes its grip.**

- Proved: in each tick the crate moves if and only if it's on the floe and the slope of the summed
  waves under the floe is past its grip. It then moves toward the lower water. The replay's frames
  keep the same rule, each at its own time, and have the crate past the edge from its fall on and
  never before. No dive ends with the crate on while a wave could still tilt its floe. The slide
  that's worked out after a loss is the farthest that the crate got from the middle, either way.
- Only tested: no single wave moves the crate, and how fast it slides. The floe is drawn at its
  tilt, and the crate where it has slid to, or sinking once it has fallen. After a loss, the card
  gives that slide, rounded down to a tenth of a meter, or says that the crate didn't move.

**The pup slides only when its own floe's motion overcomes its grip.**

- Proved: it starts each dive in the middle. From each frame to the next, it moves if and only if
  it's on its floe and the slope of the summed waves under that floe is past its grip, and then
  toward the lower water. It's past the edge from its fall on, and never before. No dive is over
  while a wave could still tilt its floe. The slide that's worked out for the card is the farthest
  that it got from the middle.
- Only tested: no single wave moves it, and its floe changes no wave. It's drawn where it was,
  asleep, startled or afloat. The camera keeps it in view, and no card or hint covers it, in windows
  of many sizes. The card's words, the two charts and the replay's stop at its fall are read back.

**A dive in which the pup falls earns no win, star or fresh count of breaths.**

- Proved: a dive is won just when the crate has fallen, the pup hasn't, and every wave's tail is
  past the pup's floe. After that it stays won, and the pup never moves. A pup that has fallen stays
  fallen. Only a won dive earns stars, or sets her count of breaths back to zero. A dive that ends
  with the crate off and the pup on is won.
- Only tested: the page saves and announces nothing sooner, through a reload or a choice of another
  floe.

**Each surfacing is exactly one breath.**

- Proved: the player's count goes up by one in the tick when she reaches the surface. It changes at
  only two other times: the dive after a win starts from zero, and another floe brings its own
  count. The rules ask for the count to be saved as she surfaces, unless she has already won, and
  for zero to be saved as she wins. They ask at no other time, and a demo changes no count. The
  replay doesn't open until she's up, and she then stays up until the next dive. She raises or grows
  no wave once she's up or out of air. The replay has her at the surface from that breath on, and
  never before.
- Only tested: the page shows that count, saves it at its own floe, and reads it back after a reload
  or a visit elsewhere, with one tab or two.

**She's never inside either floe, and every dive ends.**

- Proved: within 4 m of either floe, her middle is always at least 4 m deep, in a dive and in its
  replay. Once she's up, she keeps to her side of each. Outside a run, she never moves faster than
  11 m/s across or 7 m/s up or down. She heads up when her air runs out, if not before, and always
  gets to the surface, though no time limit is proved for that. The dive is over within 4 s of
  whichever comes last: her breath, a wave's arrival, or the fall of the crate or the pup.
- Only tested: she can pass underneath both ways, and doesn't jump on a run either. Steered up from
  near the ice, she surfaces within 4 s.

**Stars are earned, and kept.**

- Proved: the player's own win has a score from the moment that it's won, and nothing else has one.
  The score has that floe's whole count of breaths, with the one that ends this dive. It has the
  second star just when all of the dive's crests arrive within 0.3 s of each other, and the third
  just when the rings were off, which can't be changed during a dive. Recording it leaves that floe
  with the fewest breaths and all the stars of its wins, and nothing better, and changes no other
  floe. The rules start no other floe, dive or demo until the dive is over.
- Only tested: the page saves each win at once, at its own floe, and keeps it through a reload or a
  win in another tab. It plays a dive out before it changes floe. What's read from storage is
  trusted.

**Starting over gives a whole new dive at the same floe, and one press starts one dive.**

Starting over takes three steps: it sends her up, skips to the end of the dive, and starts another.

- Proved: once she's sent up, any dive or demo can be skipped, and skipping stops only when it's
  over. A dive that's started then, or from any card, is the player's own, at the same floe and with
  the rings as they were. The sea is calm, the air is full, she's at her starting place, and the
  crate and the pup are in the middle. Earlier dives leave nothing but the count of breaths.
- Only tested: the button and R take those steps, once for each press, and the page saves the old
  dive's breath and any win. R does nothing in a dialog or with Ctrl, Alt or Meta, and a push that's
  held over raises nothing. The camera shows the whole sea again. The button leaves room for the
  air, and is well away from Hold to push, in windows of many sizes.

**The replay marks where the waves met.**

Any group of two or more waves meets once at most: at the earliest tick of the dive when its crests
are closest, provided that they're all in the sea and within 2.5 m of each other. The place is their
average. A meeting within 15 m of the floe's middle beats any that's farther away. After that, the
most crests win, then the nearest to the floe's middle, and then the earliest. The one that's marked
needn't be what moved the crate. Waves that are still closing as they leave the sea are marked at
its edge, if they're within 2.5 m there.

- Proved: the meeting that's chosen really happened in that way, and no group's meeting beats it.
  There's none only if no group met.
- Only tested: the mark, the card and the replay's stop use that meeting. The card leaves the water
  and the mark's label in view, in windows of many sizes.

**One tap does one thing, and a mouse can cross the sky.**

- Proved: no move of the mouse aims her at the surface by itself. Waiting does so just when its stay
  in the sky has lasted one second, counted a tick at a time.
- Only tested: a stay begins as the mouse enters the sky, ends as it leaves or the keys take over,
  and stands still behind a dialog. A tap does just what a click does, whatever other fingers do,
  and one that slides off does nothing. Those fingers are emulated, and no test has a stylus.

**She's never told to tighten her timing while every card says that she was on time.**

- Proved: a card reads "First wave" or "On time" only if its crest arrives within 0.05 s of the
  first wave's. If every crest does, the advice isn't to tighten the timing.
- Only tested: which advice she gets instead. The advice on her lanes agrees with a plain model, for
  every choice of lanes at every floe. After drawn near misses, a push of 1 s or more is blamed just
  when whole ones would have won.

**The rest.**

- Proved: a lane gives at most one wave a dive, which starts 30 m or more from the middle of the
  floe. She comes up by herself at just the times under "What the brief left open", though she
  finishes a run first if she has air. A wave that starts on a ring gets to the floe along with the
  first wave that still has 4 s to go.
- Only tested: the rings appear, every floe can be won, and a demo's hints say what she's doing. In
  windows of many sizes, the opening card leaves the orca, the floe and the crate in view, and both
  dialogs open at their top. Sounds are due at the right times, but nobody has listened to them.
- Nothing checks how the spray, bubbles and fish look.

## The code

site/src/rules has the game, with no vars or views. There a Session holds the player's Hunt, which
holds a Dive, and the claims on those types bind any code that's added later. The crate and the pup
are each a Rider on a piece of Ice. site/src/paint turns any moment of a dive into a picture. Beside
them, game.stet, breaths.stet and replay.stet hold the state, taps.stet makes clicks of the taps that
a browser ignores, and the other files have the views and their words.

The page uses Stet's look, icons, dialogs and tooltips. It leaves out widgets/shortcuts, which goes
by the letter that's typed. The game's keys go by where they are, so on some layouts a key for
swimming would start over. Start over has the browser's own tooltip, since Stet's stayed over the
ripple's card while she swam. It leaves out extra/zoomable, since the game moves the camera itself.
The five wave cards are a legend with nothing to sort or filter, so they aren't an extra/data_table.
It leaves out extra/gestures, which takes a second finger for a pinch, and not for a tap.
