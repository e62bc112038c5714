import ./rules/helpers { sea_of }
import ./rules/review { find_meeting }
import ./rules/units { Place }

// The ripple gets to the floe after 15.69 s. A swell from 9.54 m would take 10 s.
fn ripple_then_swell(swell_origin: Place) -> Sea {
  sea_of([(:ripple, 24_000, 0), (:swell, swell_origin, 5_690)])
}

fn told(sea: Sea) -> List<Text> {
  [
    describe_meeting(find_meeting(sea, 30_000), sea, :noon),
    result_for(sea, :noon, :swell),
    advice_for(sea, :noon),
  ]
}

expect told(ripple_then_swell(9_540)) == [
  "Two waves met at the floe, 1.8 m high.",
  "On time",
  "That was well timed. Now add another wave.",
]

// Each meter of head start brings the meeting 3.060 / 3.186 m nearer.
expect told(ripple_then_swell(22_040)) == [
  "Two waves met 12 m short of the floe, 1.8 m high.",
  "2.0 s early",
  "Start the swell later, or farther left.",
]

expect told(ripple_then_swell(3_290)) == [
  "Two waves met 6 m past the floe, 1.8 m high.",
  "1.0 s late",
  "Start the swell sooner, or farther right.",
]

expect told(Sea.calm()) == [
  "She came up without raising a wave.",
  "Not used",
  "Swim into a colored lane, then press and hold.",
]

expect told(sea_of([(:swell, 0, 0)])) == [
  "Her wave had no other to meet.",
  "First wave",
  "Follow a slow wave with a faster one from a deeper lane.",
]

expect told(sea_of([(:swell, 20_000, 0), (:chop, 20_000, 3_000)]))
  == ["The waves never met.", "First wave", "Start the chop sooner, or farther right."]

test "a wave that was let go too soon is named" {
  var sea = sea_of([(:ripple, 24_000, 0)])
  sea.raise(:swell, 9_540, 5_690)
  _ = sea.push(5_690)
  expect advice_for(sea, :noon) == "Hold the swell until its dial is full."
}
