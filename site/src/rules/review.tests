import ./helpers { sea_of }
import ./lane { Lane }
import ./units { Place }

test "two waves meet where the fast one overtakes the slow one" {
  // 10 + 3.060 t = 6.246 (t - 5) when t is 12.94 s, which is at 49.6 m.
  sea = sea_of([(:ripple, 10_000, 0), (:swell, 0, 5_000)])
  meeting = find_meeting(sea, 30_000) else panic("they should meet")
  expect meeting.crests == 2 and (meeting.time - 12_940).abs() <= 5
  expect (meeting.place - 49_600).abs() < 20
  expect find_meeting(sea, 11_000) is none
}

test "three waves together count for more than two that cross exactly" {
  // After 15 s these are at 65.9, 67.0 and 66.2 m. The last two cross at 69.2 m.
  sea = sea_of([(:ripple, 20_000, 0), (:roller, 13_000, 3_000), (:swell, 10_000, 6_000)])
  meeting = find_meeting(sea, 30_000) else panic("they should meet")
  expect meeting.crests == 3 and 64_000 < meeting.place < 69_000
}

test "there's no meeting for one wave, for a slow one behind a fast one, or beyond the sea" {
  expect find_meeting(Sea.calm(), 9_000) is none
  expect find_meeting(sea_of([(:chop, 10_000, 0)]), 30_000) is none
  expect find_meeting(sea_of([(:ripple, 40_000, 0), (:chop, 4_000, 2_000)]), 90_000) is none

  // Before it's raised, this ripple's crest would be just where the swell starts.
  expect find_meeting(sea_of([(:swell, 10_000, 0), (:ripple, 19_180, 3_000)]), 30_000) is none
}

// Two ripples side by side are as close as they'll ever be after one tick, and 15 mm.
fn marked_among(pairs: [(Place, Time)], trios: [(Place, Time)]) -> (Int, Millimeters, Time)? {
  runs = (pairs + pairs + trios + trios + trios).map(
    ((place, time)) => (Lane.ripple, Place(place - 15), Time(time - tick))
  )

  find_meeting(sea_of(runs), 100).map(meeting => (meeting.crests, meeting.place, meeting.time))
}

test marked_among {
  // Near the floe beats more crests, and 15 m is near.
  [(57_000, 5)], [(50_000, 5)]    => (2, 57_000, 5)
  [(56_999, 5)], [(50_000, 5)]    => (3, 50_000, 5)

  // More crests beat nearer.
  [(72_000, 5)], [(57_000, 5)]    => (3, 57_000, 5)
  [(72_000, 5)], [(56_999, 5)]    => (2, 72_000, 5)

  // Nearer beats earlier, on either side, and then the earliest wins.
  [(67_000, 5), (76_999, 50)], [] => (2, 76_999, 50)
  [(67_000, 50), (77_000, 5)], [] => (2, 77_000, 5)
  [(67_000, 5), (77_000, 50)], [] => (2, 67_000, 5)
}

test "a group meets only where it's closest, though it's still together nearer the floe" {
  // These cross at 55.0 m, and are only 0.5 m apart when they get to 57 m.
  sea = sea_of([(:ripple, 24_400, 0), (:chop, 17_520, 0)])
  expect find_meeting(sea, 30_000).map(meeting => (meeting.place + 50) / 100) == 550
}

test "lags are measured from the first wave that was raised" {
  // These get to the floe after 20.26, 19.32 and 21.53 s.
  sea = sea_of([(:ripple, 10_000, 0), (:roller, 3_000, 4_000), (:swell, 0, 10_000)])
  expect sea.waves.map(wave => lag_of(wave, sea) / 10) == [0, -94, 126]
  expect arrival_spread(sea) / 10 == 220
}

// Lists each time that a group was together. Each bit of `picks` takes one of the sea's waves.
fn times_together(sea: Sea, picks: Int, until: Time) -> List<Meeting> {
  var found = List<Meeting>()
  for time in 0..=until by 5 {
    var crests = List<Int>(), are_all_raised = true
    for i, wave in sea.waves {
      if (picks >> i) % 2 == 0 { continue }
      crests.push(wave.crest_at(time))
      if wave.born >= time { are_all_raised = false }
    }

    (some(rear), some(front)) = (crests.min(), crests.max()) else continue
    if not are_all_raised or crests.size < 2 or front - rear > 2_500 or front > 86_000 { continue }
    place = crests.sum() / crests.size
    found.push(Meeting { time, place, crests: crests.size, spread: front - rear })
  }

  found
}

// Takes each group's one meeting, and narrows them down by each rule in turn. Several can be left.
fn best_meetings(sea: Sea, until: Time) -> List<Meeting> {
  var left = List
    .filled_by(1 << sea.waves.size, picks => times_together(sea, picks, until))
    .filter_map(times => times.min_by(meeting => (meeting.spread, meeting.time)))

  keep_least(edit left, meeting => if 57_000 <= meeting.place <= 87_000 { 0 } else { 1 })
  keep_least(edit left, meeting => -meeting.crests)
  keep_least(edit left, meeting => (meeting.place - 72_000).abs())
  keep_least(edit left, meeting => meeting.time)
  left
}

fn keep_least(edit meetings: List<Meeting>, measure: fn(Meeting) -> Int) {
  least = meetings.map(meeting => measure(meeting)).min()
  meetings.retain(meeting => measure(meeting) == least)
}

// Random waves would seldom meet, so each is aimed to be near one place three seconds in.
type Aim = Int where 0 <= it <= 90_000
type Miss = Int where -40 <= it <= 40
type Tenths = Int where 0 <= it <= 45
type Runs = List<(Lane, Miss, Tenths)> where it.size <= 5

test "the meeting that's marked is the best of every group's" (
  aim: Aim,
  runs: Runs,
  tenths_left_out: Tenths,
) {
  sea = sea_of(runs.map(((lane, miss, born)) => {
    origin = aim + miss * 100 - lane.speed() * (30 - born) / 10
    (lane, Place(origin), Time(born * 100))
  }))

  until = 4_500 - tenths_left_out * 100
  best = best_meetings(sea, until)
  match find_meeting(sea, until) {
    some(meeting) => expect best.has(meeting)
    none => expect best == []
  }
}

// Two ripples keep their distance, and have gone 15 mm after one tick.
fn ripples_meet(rear: Place, front: Place) -> Meeting? {
  find_meeting(sea_of([(:ripple, rear, 0), (:ripple, front, 0)]), 5)
}

test ripples_meet {
  10_000, 12_500 => Meeting { time: 5, place: 11_265, crests: 2, spread: 2_500 }
  10_000, 12_501 => none
  85_985, 85_985 => Meeting { time: 5, place: 86_000, crests: 2, spread: 0 }
  85_985, 85_986 => none
}
