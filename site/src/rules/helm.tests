fn goal(helm: Helm) -> (Millimeters, Millimeters) {
  controls = helm.controls(Dive(:dawn))
  (controls.x, controls.depth)
}

test "a pointer in the sky is ignored until it has been in the water" {
  var helm = Helm()
  helm.point_at(5_000, -3_000)
  expect goal(helm) == (24_000, 4_200)
  helm.point_at(5_000, 9_000)
  expect goal(helm) == (5_000, 9_000)
  helm.point_at(6_000, -1)
  expect goal(helm) == (6_000, above_water)
}

test "the keys step between lanes, and only a fresh press surfaces" {
  var helm = Helm()
  for _ in 0..9 { helm.go_down_a_lane(:shelf) }

  expect goal(helm).1 == Lane.roller.middle()
  for _ in 0..9 { helm.go_up_a_lane(:shelf, false) }

  expect goal(helm).1 == Lane.ripple.middle()
  helm.go_up_a_lane(:shelf, true)
  expect goal(helm).1 == above_water
  helm.go_down_a_lane(:shelf)
  expect goal(helm).1 == Lane.ripple.middle()
}

test "the keys take over from a pointer that was left below the seabed" {
  var helm = Helm()
  helm.point_at(5_000, 21_000)
  helm.go_up_a_lane(:shelf, true)
  expect goal(helm) == (24_000, Lane.chop.middle())
}

test "a push lasts until the key and the pointer have both let go" {
  var helm = Helm()
  helm.hold(:push_key)
  helm.hold(:push_pointer)
  helm.let_go(:push_key)
  expect helm.controls(Dive(:dawn)).is_pushing
  helm.let_go(:push_pointer)
  expect not helm.controls(Dive(:dawn)).is_pushing
}
