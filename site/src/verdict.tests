import random
import ./rules/coach { plan_for }
import ./rules/rider { is_overboard, ride }
import ./rules/timing { place_to_be }
import ./rules/helpers {
  Run, dive_of, sea_of, slides_the_pup, slow_trio, spares_the_pup, tips_the_pup_first,
}
import ./rules/review { find_meeting }
import ./rules/units { Place, Time }

// The ripple gets to the floe after 15.69 s. A swell from 9.54 m would take 10 s.
fn ripple_then_swell(swell_origin: Place) -> Sea {
  sea_of([(:ripple, 24_000, 0), (:swell, swell_origin, 5_690)])
}

fn told(sea: Sea) -> List<Text> {
  [
    describe_meeting(find_meeting(sea, 30_000), sea, :dawn),
    result_for(sea, :dawn, :swell),
    advice_for(sea, :dawn),
  ]
}

expect told(ripple_then_swell(9_540))
  == ["Two waves met at the floe, 1.8 m high.", "On time", narrow_win]

// A swell covers 0.312 m in 0.05 s.
expect told(ripple_then_swell(9_540 - 340))[1..] == ["0.1 s late", tighten]

// Each meter of head start brings the meeting 3.060 / 3.186 m nearer.
expect told(ripple_then_swell(22_040)) == [
  "Two waves met 12 m short of the floe, 1.8 m high.",
  "2.0 s early",
  "Start the swell later, or farther left.",
]

expect told(ripple_then_swell(3_290)) == [
  "Two waves met 6 m past the floe, 1.8 m high.",
  "1.0 s late",
  "Start the swell sooner, or farther right.",
]

expect told(Sea.calm()) == [
  "She came up without raising a wave.",
  "Not used",
  "Swim into a colored lane, then press and hold.",
]

expect told(sea_of([(:swell, 0, 0)])) == [
  "Her wave had no other to meet.",
  "First wave",
  "Follow a slow wave with a faster one from a deeper lane.",
]

expect told(sea_of([(:swell, 20_000, 0), (:chop, 20_000, 3_000)]))
  == ["The waves never met.", "First wave", "Start the chop sooner, or farther right."]

test "a wave that was let go too soon is named" {
  var sea = sea_of([(:ripple, 24_000, 0)])
  sea.raise(:swell, 9_540, 5_690)
  _ = sea.push(5_690)
  expect advice_for(sea, :dawn) == "Hold the swell until its dial is full."
}

fn advice_after(floe: Floe, runs: [Run]) -> Text { advice_for(sea_of(runs), floe) }

const too_weak = "Even on time, these waves are too weak. Try more lanes, or deeper ones."
const tips_the_pup = "Even on time, these waves tip the pup. Try other lanes."
const narrow_win = "These lanes can win, but only just. Others leave more room."
const tighten = "That was close. Tighten the timing a little more."
const late_roller: List<Run> = [(:ripple, 24_000, 1_000), (:roller, 20_043, 7_500)]

// These go straight into a sea, so they start where she really stops, 43 mm short.
const slow_trio_as_swum: List<Run> =
  slow_trio.map(((lane, x, start)) => (lane, Place(x + 43), start))

test advice_after {
  :dawn, late_roller           => "Start the roller sooner, or farther right."
  :noon, late_roller           => too_weak
  :hush, slow_trio_as_swum     => too_weak
  :nursery, tips_the_pup_first => tips_the_pup

  // These would leave the crate on as well, but the pup comes first.
  :hush, tips_the_pup_first    => tips_the_pup

  // One wave is too weak anywhere, and has its own advice.
  :hush, late_roller[..1]      => "Follow a slow wave with a faster one from a deeper lane."
}

test "lanes that could have won get advice on timing, even if the pup fell" {
  dive = dive_of(:nursery, [(:chop, 24_000, 2_000), (:swell, 20_000, 4_800)])
  expect dive.pup?.fell_at is not none
  expect advice_for(dive.sea, :nursery) == "Start the swell later, or farther left."
}

// Whether the crate and the pup fell, and the advice if the dive was lost.
fn outcome_of(floe: Floe, runs: [Run], pushes: [Int] = []) -> (Bool, Bool, Text?) {
  dive = dive_of(floe, runs, pushes: pushes)
  advice = if dive.is_won() { none } else { advice_for(dive.sea, floe) }
  (dive.crate.fell_at is not none, dive.pup?.fell_at is not none, advice)
}

test "lanes that win only when they're a little off aren't ruled out" {
  expect outcome_of(:aurora, slow_trio + [(Lane.surge, 12_000, 11_200)])
    == (false, false, narrow_win)
  expect outcome_of(:aurora, slow_trio + [(Lane.surge, 12_000, 11_380)]) == (true, false, none)

  no_chop: List<Run> = [
    (:ripple, 12_000, 3_000), (:roller, 12_000, 9_300), (:surge, 12_000, 11_200),
    (:swell, 12_000, 13_500),
  ]

  expect outcome_of(:aurora, no_chop) == (false, false, narrow_win)

  ripple: Run = (:ripple, 20_000, 3_000)
  expect outcome_of(:nursery, [ripple, (:surge, 20_000, 10_100)]) == (true, true, narrow_win)
  expect outcome_of(:nursery, [ripple, (:surge, 20_000, 10_220)]) == (true, false, none)
}

fn hush_four(swell_start: Time) -> List<Run> { slow_trio + [(Lane.swell, 12_000, swell_start)] }

test "a set that loses only for its short pushes is told to hold the first of them" {
  push = each(1_000, 1_050)
  expect outcome_of(:hush, hush_four(13_000)) == (true, false, none)
  expect outcome_of(:hush, hush_four(13_000), pushes: [push; 4])
    == (false, false, "Hold the ripple until its dial is full.")
  expect outcome_of(:hush, hush_four(13_000), pushes: [1_200, 1_000, 1_000, 1_000])
    == (false, false, "Hold the chop until its dial is full.")
}

test "a short push isn't blamed if a whole one would have lost too" {
  (_, has_pup_fallen, advice) = outcome_of(:hush, hush_four(12_600), pushes: [each(1_150, 1_200)])
  expect has_pup_fallen and advice == tighten
}

test "whole pushes that lose on time are told that their lanes only just win" {
  dive = dive_of(:hush, [
    (:chop, 12_000, 3_000), (:roller, 13_000, 5_945), (:surge, 17_000, 8_625),
    (:swell, 23_000, 11_115),
  ])

  expect dive.pup?.fell_at is not none
  expect Lane.all.map(lane => result_for(dive.sea, :hush, lane))
    == ["Not used", "First wave", "On time", "On time", "On time"]
  expect advice_for(dive.sea, :hush) == narrow_win
}

test "a wave that was let go too soon is judged as if it were fully grown" {
  var sea = sea_of([(:surge, 20_043, 4_000)])
  sea.raise(:swell, 27_957, 6_750)
  _ = sea.push(6_750)
  expect advice_for(sea, :nursery) == tips_the_pup
}

// Whether a dive at the first floe wins, what's said of its meeting, and that place to half a
// meter.
fn met_in(runs: [Run]) -> (Bool, Text, Int?) {
  dive = dive_of(:dawn, runs)
  meeting = find_meeting(dive.sea, dive.now)
  (words, _) = describe_meeting(meeting, dive.sea, :dawn).cut(',')
  (dive.is_won(), words, meeting.map(found => (found.place + 250) / 500 * 500))
}

const early_trio: List<Run> = [
  (:ripple, 24_000, 1_000),
  (:chop, 27_000, 3_500),
  (:surge, 31_000, 6_000),
]

test "three waves that meet far out are marked, until two meet at the floe" {
  expect met_in(early_trio) == (false, "Three waves met 22 m short of the floe", 50_500)
  (is_won, words, _) = met_in(early_trio + [(Lane.swell, 28_000, 9_500)])
  expect is_won and words == "Two waves met at the floe"
}

test "five waves that meet near the floe are marked, though some pairs meet nearer" {
  (_, words, _) = met_in([
    (:ripple, 5_000, 4_000),
    (:chop, 4_000, 7_000),
    (:roller, 4_000, 9_700),
    (:surge, 6_000, 12_100),
    (:swell, 9_000, 14_400),
  ])

  expect words == "Five waves met 8 m short of the floe"
}

fn crate_slide(farthest: Millimeters, floe: Floe) -> Text {
  describe_slide(:crate, farthest, floe.crate_ice())
}

test crate_slide {
  0, :dawn     => "The crate didn't move."
  1, :dawn     => "The crate slid less than 0.1 m of the 3.0 m to the edge."
  99, :noon    => "The crate slid less than 0.1 m of the 3.5 m to the edge."
  100, :shelf  => "The crate slid 0.1 m of the 2.5 m to the edge."
  2_999, :dawn => "The crate slid 2.9 m of the 3.0 m to the edge."
  6_000, :dusk => "The crate slid 6.0 m of the 6.0 m to the edge."
}

test "three waves that meet far out don't move the crate" {
  expect describe_riders(dive_of(:dawn, early_trio)) == ["The crate didn't move."]
}

fn riders_after(floe: Floe, runs: [Run]) -> Text { describe_riders(dive_of(floe, runs)).join(" ") }

test riders_after {
  :dawn, spares_the_pup        => ""
  :nursery, []                 => "The crate didn't move. The pup didn't move."
  :nursery, spares_the_pup     => "The pup didn't move."

  // It slides out 0.875 m, and most of the way back.
  :nursery, slides_the_pup     => "The pup slid 0.8 m of the 2.0 m to the edge."
  :nursery, tips_the_pup_first => "The crate fell too."
  :hush, tips_the_pup_first    => "The crate didn't move."
}

fn is_tipped(sea: Sea, ice: Ice) -> Bool {
  var offset = 0
  for time in 0..40_000 by 5 { offset = ride(ice, offset, ice.pose_on(sea, time).tilt) }

  is_overboard(ice, offset)
}

fn would_win(sea: Sea, floe: Floe) -> Bool {
  is_tipped(sea, floe.crate_ice()) and not (floe.pup_ice() is some(ice) and is_tipped(sea, ice))
}

test "after a near miss, the advice is about what really went wrong" {
  set_time_limit(120s)
  var rng = random.new(1), seen = Set<Text>()
  var choices = Floe.all.map(floe => (floe, plan_for(floe).lanes))
  choices.push((:hush, [:chop, :roller, :surge, :swell]))
  for (floe, lanes) in choices {
    for _ in 0..150 {
      // These are lanes that can win, with every push nearly whole and no crest far off.
      slack = [20, 60, 280][rng.below(3)]
      sea = Sea.of(lanes.map(lane => {
        born = 2_000 * Int(lane)
        origin = place_to_be(lane, 18_000 - born + rng.below(2 * slack + 1) - slack)
        Wave { lane, origin, born, pushed: [1_000, 1_100, 1_195, 1_200, 1_200][rng.below(5)] }
      }))

      if would_win(sea, floe) { continue }
      whole = sea_of(sea.waves.map(wave => (wave.lane, wave.origin, wave.born)))
      cards = sea.waves.map(wave => result_for(sea, floe, wave.lane))
      wanted: Text = if would_win(whole, floe) {
        "Hold the {sea.waves.filter(wave => wave.pushed < 1_200)[0].lane.name} until its dial is full."
      } else if cards.all(card => card is "First wave" | "On time") {
        narrow_win
      } else {
        tighten
      }

      expect (floe, sea, advice_for(sea, floe)) == (floe, sea, wanted)
      seen.add(wanted)
    }
  }

  expect seen.has(tighten)
    and seen.has(narrow_win)
    and seen.has("Hold the chop until its dial is full.")
}
