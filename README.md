# Make the Waves Meet

A game on a 2D canvas. You swim an orca under a calm polar sea, and she has one breath to rock a
crate of fish off an ice floe. No wave can do that alone. But long waves outrun short ones, so she
can send a slow ripple first and a fast swell after it, and have them get there together. A replay
then takes the sea apart, with each wave in its own color, and marks where they met.

    stet run --watch    # serves it at http://127.0.0.1:8080
    stet test           # the page tests need Chromium
    stet prove
    stet release        # writes the site to site/dist

It's written in Stet, whose pages are experimental. It has only been tried in Chromium.

## How to play

| | Swim | Push |
|-|-|-|
| Mouse | Point | Hold the button |
| Keys | Arrows or WASD | Hold Space |
| Touch | Touch the sea | Hold the blue button |

Push in a shallow lane to raise a short wave. Then go deeper, and push again as that lane's ring
passes over her. **Show me** plays a winning dive. There are six floes, with three stars each: for
the crate, for crests that arrive within 0.3 s of each other, and for a win with the rings off.
Stars are kept in the browser.

## What the brief left open

- There are five lanes, and each gives one wave a dive. Otherwise she could stack copies of one
  wave, and its speed wouldn't matter. For the same reason, a run has to start 30 m or more from the
  middle of the floe.
- A wave is one crest between two troughs. It keeps its shape, and moves at the speed of a crest in
  deep water, √(gλ/2π), on every floe. In a real sea, a group of waves spreads out, and travels at
  half that speed.
- The motion that counts against the crate's grip is the floe's tilt. The crate doesn't coast.
- Surfacing ends the set. She comes up when you steer her up or press Surface. She also does when
  she's out of air or lanes, when the crate falls, or 4 s before her last wave arrives.
- Each dive starts on a calm sea, with the crate in the middle. Breaths are counted until the crate
  is won or you choose another floe. A demo doesn't count.
- From afar, heights are drawn larger than distances, so the floe looks steeper than its tilt.

## The rules, and how they're checked

The rules are in site/src/rules, in whole millimeters and milliseconds. The proofs are about that
code, for calls that return. Nothing about the drawing or the controls is proved.

**The surface is the sum of the waves in the replay.** It's proved that the sea's height is exactly
the sum of its waves, that a wave stays in the sea once it's raised, and that nothing later in a dive
changes the surface at an earlier moment. It's tested that the replay's colored lines add up to the
surface's line, and that the canvas shows the same surface in the dive and in the replay.

**Each wave travels at the speed that its length sets.** It's proved that the speed is √(gλ/2π) to
a millimeter a second, that a deeper lane's wave is longer and faster, and that a crest moves by its
speed in every second. So does the whole shape, once she lets it go. That the shape peaks at the
crest, and has its troughs one length apart, is only tested.

**The crate slides only when the floe's motion overcomes its grip.** It's proved that in each tick
the crate moves if and only if it's on the floe and the tilt is past its grip, that the tilt is the
slope of the summed waves under the floe, that it never slides uphill, and that it stays put until a
wave has been raised. That no single wave moves it is only tested.

**Each surfacing is exactly one breath.** It's proved that a hunt's count goes up by one in the tick
when she reaches the surface, and at no other time. It's also proved that she then stays up for the
rest of the dive, and raises or grows no wave once she's up or out of air. That every dive does end
is only tested.

It's also proved that a wave which starts from the place worked out for a ring arrives on time, and
that recording a win never loses a star. Which wave the rings follow, where the waves met, the advice
after a dive, and that every floe can be won are only tested. The tests check when sounds are due,
but nobody has listened to them.

## The code

site/src/rules has the game, with no vars or views, and site/src/paint turns any moment of a dive
into a picture. Beside them, game.stet and replay.stet hold the state, and the other files have the
views and their words.

The page uses Stet's look, icons, dialogs and tooltips. It leaves out widgets/shortcuts, since its
keys are held and aren't commands, and extra/zoomable, since the game moves the camera itself. The
five wave cards are a legend with nothing to sort or filter, so they aren't an extra/data_table.
