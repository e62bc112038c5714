import ./helpers { sea_of }

test "two waves meet where the fast one overtakes the slow one" {
  // 10 + 3.060 t = 6.246 (t - 5) when t is 12.94 s, which is at 49.6 m.
  sea = sea_of([(:ripple, 10_000, 0), (:swell, 0, 5_000)])
  meeting = find_meeting(sea, 30_000) else panic("they should meet")
  expect meeting.crests == 2 and (meeting.time - 12_940).abs() <= 5
  expect (meeting.place - 49_600).abs() < 20
  expect find_meeting(sea, 11_000) is none
}

test "three waves together count for more than two that cross exactly" {
  // After 15 s these are at 55.9, 57.0 and 56.2 m.
  sea = sea_of([(:ripple, 10_000, 0), (:roller, 3_000, 3_000), (:swell, 0, 6_000)])
  meeting = find_meeting(sea, 30_000) else panic("they should meet")
  expect meeting.crests == 3 and 54_000 < meeting.place < 59_000
}

test "there's no meeting for one wave, for a slow one behind a fast one, or beyond the sea" {
  expect find_meeting(Sea.calm(), 9_000) is none
  expect find_meeting(sea_of([(:chop, 10_000, 0)]), 30_000) is none
  expect find_meeting(sea_of([(:ripple, 40_000, 0), (:chop, 4_000, 2_000)]), 90_000) is none

  // Before it's raised, this ripple's crest would be just where the swell starts.
  expect find_meeting(sea_of([(:swell, 10_000, 0), (:ripple, 19_180, 3_000)]), 30_000) is none
}

test "lags are measured from the first wave that was raised" {
  // These get to the floe after 20.26, 19.32 and 21.53 s.
  sea = sea_of([(:ripple, 10_000, 0), (:roller, 3_000, 4_000), (:swell, 0, 10_000)])
  expect sea.waves.map(wave => lag_of(wave, sea) / 10) == [0, -94, 126]
  expect arrival_spread(sea) / 10 == 220
}
