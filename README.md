# Make the Waves Meet

This is a game about timing waves, which you play in a browser. You swim an orca under a calm polar
sea, and she has one breath to rock a crate of fish off an ice floe. No wave can do that alone. But
long waves outrun short ones, so she can send a slow wave first and a fast one after it, and have
them get there together. A replay then shows each wave in its own color, and marks where they met.

There are nine floes. At the last three, a seal pup sleeps on a second floe that the waves pass
first, so you need waves that are still apart at the pup, and together at the crate.

## Run it

The game is written in Stet, whose pages are experimental, and has only been tried in Chromium. Run
the first of these commands in this folder, and open http://127.0.0.1:8080.

    stet run --watch    # serves the game
    stet test           # runs the tests, many of which need Chromium
    stet prove          # proves the claims
    stet release        # writes the site to site/dist

## Win First light

A new game opens at First light. Leave the mouse alone, and follow the hints at the top of the sea.

1. Press Enter to dive. She swims down to the yellow ripple lane by herself.
2. When the hint says "Press and hold to raise a wave", hold Space until the dial around her is
   full, and then let go.
3. Press the down arrow twice, which takes her to the pink roller lane.
4. Wait for the pink ring to reach her. When the hint says "Now! Press and hold", hold Space until
   the dial is full again.
5. Let go, and watch. The roller catches the ripple at the floe, the crate slides off, and the card
   says "The fish are hers in 1 breath".

At any floe, **Show me** plays a winning dive. These are all the ways to play:

| | Swim | Push | Start over |
|-|-|-|-|
| Mouse | Point | Hold the button | Click Start over |
| Keys | Arrows or WASD | Hold Space | Press R |
| Touch | Touch the sea | Hold the blue button | Tap the round arrow |

## What's proved, and what's only tested

A rule that's proved holds in every dive. One that's only tested has held in the dives that were
tried. These four promises of the game are proved:

- **The surface is the sum of the waves in the replay.** Its height is exactly their sum, and the
  replay asks for one colored layer for each wave and no others, from the same sea and moment.
- **Each wave travels at the speed that its length sets.** That's the speed of a crest in deep
  water, √(gλ/2π), to a millimeter a second, at every floe.
- **The crate slides only when the floe's motion overcomes its grip.** It moves if and only if it's
  on its ice and the slope of the summed waves there is past its grip, and then toward the lower
  water. So does the pup, on its own ice.
- **Each surfacing is exactly one breath.** The player's count goes up by one as she reaches the
  surface.

All that you see and press is only tested. No proof covers a pixel, the buttons and keys, the
browser's storage, or the code in game.stet, stage.stet, breaths.stet and replay.stet that passes
presses, time and saved counts on to the rules. Those are tested in Chromium, where the canvas is
read back at chosen moments of chosen dives. It's also only tested that every floe can be won, and
that the example above wins.

The proofs take the tables of lanes and floes as given, and don't rule out a crash or a hang. Some
sums and indexes are checked at run time, but no rule on this page relies on such a check. Nothing
checks how the spray, bubbles and fish look. The tests' fingers are emulated and none has a stylus,
and nobody has listened to the sounds.

## The finer rules

The rules count in whole millimeters and milliseconds. A dive moves on in ticks of 5 ms, and its
replay keeps every tick. "The floe" is the crate's floe, which the stars, the rings and the marked
meeting all go by. A "rider" is the crate or the pup.

### Waves

There are five lanes. A wave is one crest between two troughs, and keeps its shape. In a real sea, a
group of waves would spread out, and travel at half the speed.

- Proved: a lane gives at most one wave a dive, which starts 30 m or more from the middle of the
  floe. Otherwise she could stack copies of one wave, and its speed wouldn't matter.
- Proved: a wave starts where she is, in the lane of her depth, and a deeper lane's wave is longer
  and faster. At every moment its crest has gone as far as its speed takes it, and is its highest
  point. Once she lets it go, the whole shape moves by that speed in every second.
- Proved: no tick takes a wave away, or changes the surface at an earlier moment.
- Proved: a wave that starts on a ring gets to the floe along with the first wave that still has 4 s
  to go.
- Only tested: a push does raise a wave, its troughs are one length apart, and the rings appear. The
  pup's ice changes no wave.

### The crate and the pup

The motion that counts against a rider's grip is the tilt of its ice. A rider doesn't coast.

- Proved: each starts a dive in the middle of its ice. The replay has it keep the rule of its grip
  in every tick, and has it past the edge from its fall on and never before. It then stays fallen.
- Proved: the slide that's worked out for the card is the farthest that a rider got from the middle,
  either way.
- Only tested: how fast a rider slides, and that no single wave moves one. The card gives the slide
  rounded down to a tenth of a meter, or says that the rider didn't move.

### Swimming and surfacing

Surfacing ends the set. She comes up when you steer her up or press Surface. Both floes are solid,
so if she's steered at one, she ducks under. Sent up from there, she swims clear on the side that
she's nearer to, and watches from that side, which may be between the two floes.

- Proved: she comes up by herself just when she's out of air or lanes, when a rider falls, or 4 s
  before her last wave arrives, though she finishes a run first if she has air. She always gets to
  the surface, but no time limit is proved for that.
- Proved: she raises or grows no wave once she's up or out of air. She stays up until the next dive,
  and keeps to her side of each floe. The replay doesn't open until she's up, and has her at the
  surface from that breath on, and never before.
- Proved: between a floe's edges, and less than 4 m outside either one, her middle is always at
  least 4 m deep, in a dive and in its replay. Outside a run, she never moves faster than 11 m/s
  across or 7 m/s up or down.
- Proved: a dive is over within 4 s of whichever comes last: her breath, a wave's arrival, or a
  rider's fall. None ends with the crate on while a wave could still tilt its floe, and none ends
  while a wave could still tilt the pup's.
- Only tested: she can pass under the ice both ways, and doesn't jump on a run either. Steered up
  from near the ice, she surfaces within 4 s.

### Wins and stars

Each floe has three stars, which are kept in the browser. The fish don't come to her until the dive
is won.

- Proved: a dive is won just when the crate has fallen and, where there's a pup, the pup hasn't and
  the tail of every wave is past the far edge of its ice. So if the pup falls, before the crate or
  after, the dive is lost. A won dive stays won, and its pup never moves again. A dive that ends
  with the crate off and the pup on is won.
- Proved: the player's own win has a score from the moment that it's won, and nothing else has one.
  The win earns the first star. It earns the second just when all of the dive's crests arrive within
  0.3 s of each other, and the third just when the rings were off, which can't be changed during a
  dive. The score has that floe's whole count of breaths, with the one that ends this dive.
- Proved: recording a score leaves that floe with the fewest breaths and all the stars of its wins,
  and nothing better, and changes no other floe.
- Only tested: the page saves each win at once, at its own floe, and keeps it through a reload or a
  win in another tab. It saves and announces nothing sooner, so until then there's no "Overboard!".

### Counting breaths

Each floe keeps its own count of breaths until its crate is won. What's read from storage is
trusted.

- Proved: apart from her surfacing, the count changes at only two times. The dive after a win starts
  from zero, and another floe brings its own count. A demo changes no count.
- Proved: the rules ask for the count to be saved as she surfaces, unless she has already won, and
  for zero to be saved as she wins. They ask at no other time.
- Only tested: the page shows that count, saves it at its own floe, and reads it back after a reload
  or a visit elsewhere. If saving fails, the page says so.
- Only tested: a tab reads a floe's count when it arrives there, and counts on from that. Tabs at
  different floes never disturb each other. At the same floe, the last to save stands.

### Starting over, and leaving

**Start over**, in the strip below the sea, or **R** starts a new dive at once, with no card or
replay. It takes three steps: it sends her up, skips to the end of the dive, and starts another. So
the old dive takes one breath, and can still win, in which case its stars are saved and the new dive
counts from none. In a demo, either starts your own dive. On a card, R does what Dive, Dive again or
Play again does.

Choosing another floe plays the dive out in the same way, and that breath belongs to the floe that
she's leaving. Closing the page before a win drops the dive, and adds no breath if she's still
under.

- Proved: the rules start no other floe, dive or demo until the dive is over. Once she's sent up,
  any dive or demo can be skipped, and skipping stops only when it's over.
- Proved: a dive that's started then, or from any card, is the player's own, at the same floe and
  with the rings as they were. The sea is calm, the air is full, and she's at her starting place.
  Earlier dives leave nothing but the count of breaths.
- Only tested: the page takes those steps, and saves the old dive's breath and any win. Sending her
  up, by either of these or by Surface, leaves her waves as they were. The camera then shows the
  whole sea again.
- Only tested: one press starts one dive, however long it's held, and a push that's still held
  raises nothing until it's pressed afresh. R does nothing in a dialog, or with Ctrl, Alt or Meta.

### The mouse and fingers

A finger on the sky sends her up at once. A mouse can cross the sky, and she keeps her course
meanwhile. A stylus steers as a mouse does while it hovers, and as a finger does while it touches.

- Proved: no move of the mouse aims her at the surface by itself. Waiting does so just when its stay
  in the sky has lasted one second of play, counted a tick at a time.
- Only tested: a stay begins as the mouse enters the sky, ends as it leaves or the keys take over,
  and stands still behind a dialog.
- Only tested: every button answers a tap once, just as it does a click, whatever other fingers do.
  A finger isn't a tap if it slides off the button, even if it comes back, or if it scrolls or zooms
  the page.

### Where the waves met

Any group of two or more waves meets once at most: at the earliest tick of the dive when its crests
are closest, provided that they're all in the sea and within 2.5 m of each other. The place is their
average. Waves that are still closing as they leave the sea meet at its edge, if they're that close
there.

A meeting within 15 m of the floe's middle beats any that's farther away. After that, the most
crests win, then the nearest to the floe's middle, and then the earliest. The one that's marked
needn't be what moved the crate.

- Proved: the meeting that's chosen really happened in that way, and no group's meeting beats it.
  There's none only if no group met.
- Only tested: the mark and the card use that meeting. If the pup fell, the replay opens 3 s before
  that and stops there, and otherwise it does so for the meeting. With neither, it plays the whole
  dive.

### The advice after a loss

If she raised two or more waves, the advice first judges her lanes, as fully grown waves whose
crests reach the floe together. If those would lose, it also tries every mix of each faster crest
being 0.05 s early, exact or 0.05 s late against the slowest. If any mix wins, it says that these
lanes can win, but only just. Otherwise it says that they tip the pup, or else that they're too
weak. That's all that it tries, so other timings or shorter pushes may still win.

Only if her lanes would win exactly on time does it speak of her timing or her pushes. It then names
the wave that's most off, if that's by more than 0.6 s, or else the first push of less than 1 s.
Failing that, if the same waves would have won with whole pushes, it names the first short one. If
not, and every wave's card reads "First wave" or "On time", it says that these lanes can win, but
only just. Otherwise it tells her to tighten the timing.

- Proved: a card reads "First wave" or "On time" only if its crest arrives within 0.05 s of the
  first wave's. If every crest does, the advice isn't to tighten the timing.
- Only tested: which advice she gets instead. The advice on her lanes agrees with a plain model, for
  every choice of lanes at every floe, and the advice on her pushes is tried on drawn near misses.

### What's on the screen

From afar, heights are drawn larger than distances, so the floe looks steeper than its tilt.

- Only tested: the layers' lines add up to the surface's on generated seas. On the canvas, each of
  five waves is where it should be in the replay, and the surface is their sum there and in the
  dive. The floe is drawn at its tilt, and the crate where it has slid to, or sinking once it has
  fallen. The pup is drawn where it was, asleep, startled or afloat, and the camera keeps it in
  view. The cards' words and the replay's two charts are read back.
- Only tested, in windows of many sizes: the opening card leaves the orca, the floe and the crate in
  view, and later cards leave the water. No card or hint covers the pup. The card keeps to the pup's
  left, or goes above or beside the sea if the window is too narrow for that. Where the card is in
  the way of "They met here", that label goes to the foot of its beam. Start over leaves room for
  the air, and is well away from Hold to push. Both dialogs open at their top.
- Only tested: the page keeps real time at 10, 60 and 144 frames a second, a demo's hints say what
  she's doing, and sounds are due at the right times.

## Known limits

- A double click on Start over takes two breaths. A reload while she's under, or a second tab at the
  same floe, can hide breaths.
- One damaged score hides every star.
- R goes by its place on the keyboard. A stylus pushes whenever it touches the sea.
- A push that the air cut short is blamed on letting go. "That was close" can follow a crate that
  didn't move.
- The notice that saving failed can cover the air, and its button is hard to read.
- Large text on a small phone leaves little sea. In light forced colors, the tilt's line is hard to
  see.

## The code

site/src/rules has the game, with no vars or views. There a Session holds the player's Hunt, which
holds a Dive, which holds a Track for each rider. The claims on those types bind any code that's
added later. site/src/paint turns any moment of a dive into a picture. Beside them, game.stet,
breaths.stet and replay.stet hold the state, taps.stet makes clicks of the taps that a browser
ignores, and the other files have the views and their words. site/style.css has a table of which
layout each window gets.

Tests are filed by subject, beside the code of the same name. Those of layout, wins and starting
over span several files, and so have their own. Each helpers.tests has the steps and dives that
tests share. Spec functions, the tests' models and the numbers that they write out are kept apart
from the code that they check, so that one slip can't change both.

The page uses Stet's look, icons, dialogs and tooltips. It leaves out these parts:

- widgets/shortcuts goes by the letter that's typed. The game's keys go by where they are, so on
  some layouts a key for swimming would start over.
- Stet's tooltip stayed over the ripple's card while she swam, so Start over has the browser's own.
- extra/zoomable isn't needed, since the game moves the camera itself.
- extra/data_table doesn't suit the five wave cards, which are a legend with nothing to sort.
- extra/gestures takes a second finger for a pinch, and not for a tap.
