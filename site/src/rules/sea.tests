import ./lane { lane_at }
import ./wave { reach }

// These were worked out by hand, as √(9.81 λ / 2π).
expect Lane.all.map(lane => lane.speed() / 10) == [306, 374, 450, 530, 624]

expect lane_at(2_399) is none and lane_at(20_400) is none
expect lane_at(2_400) == :ripple and lane_at(6_000) == :chop and lane_at(20_399) == :swell

fn grown(lane: Lane, origin: Place, born: Time) -> Wave {
  Wave { lane, origin, born, pushed: full_push }
}

test "a wave's crest is its highest point, and its troughs are one length apart" (lane: Lane) {
  wave = grown(lane, 0, 0)
  crest = wave.crest_at(5_000)
  offsets = List.filled_by(reach(lane) / 10, i => i * 10)
  expect wave.height_at(crest, 5_000) == lane.full_height
  expect offsets.all(offset => wave.height_at(crest + offset, 5_000) <= lane.full_height)

  lowest = offsets.map(offset => wave.height_at(crest + offset, 5_000)).min()
  expect wave.height_at(crest + lane.length / 2, 5_000) == lowest
  expect wave.height_at(crest - lane.length / 2, 5_000) == lowest
}

test "a wave moves water about, and adds none" (lane: Lane) {
  wave = grown(lane, 0, 0)
  heights = List.filled_by(1_000, i => wave.height_at(i * 100 - 40_000, 2_000))
  expect heights.sum().abs() * 100 < heights.sum(height => height.abs())
}

test "a late swell catches an earlier ripple, and their heights add up" {
  // The ripple takes 16.34 s to go 50 m, and the swell takes 8.00 s.
  sea = Sea { waves: [grown(:ripple, 0, 0), grown(:swell, 0, 8_336)] }
  expect sea.waves[1].crest_at(10_000) < sea.waves[0].crest_at(10_000) - 20_000
  expect sea.height_at(50_000, 16_340) == 450 + 1_350
}

test "a crest that meets a trough is lowered by it" {
  sea = Sea { waves: [grown(:surge, 0, 0), grown(:swell, -14_394, 0)] }
  expect sea.height_at(sea.waves[0].crest_at(2_000), 2_000) == 1_050 - 799
}

test "a wave grows while it's pushed, and can't be pushed again once it's let go" {
  var sea = Sea.calm()
  sea.raise(:roller, 10_000, 1_000)
  for now in 1_000..1_600 by tick { expect sea.push(now) }

  expect not sea.push(2_000)
  expect [900, 1_300, 1_600, 9_000].map(time => sea.waves[0].size_at(time)) == [0, 200, 400, 400]
}
