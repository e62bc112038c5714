fn goal(helm: Helm) -> (Millimeters, Millimeters) {
  controls = helm.controls(Dive(:dawn))
  (controls.x, controls.depth)
}

test "a pointer in the sky is ignored until it has been in the water" {
  var helm = Helm()
  helm.touch_at(5_000, -3_000)
  expect goal(helm) == (24_000, 4_200)
  helm.touch_at(5_000, 9_000)
  expect goal(helm) == (5_000, 9_000)
  helm.touch_at(6_000, -1)
  expect goal(helm) == (6_000, above_water)
}

test "the keys step between lanes, and only a fresh press surfaces" {
  var helm = Helm()
  for _ in 0..9 { helm.go_down_a_lane(:shelf) }

  expect goal(helm).1 == Lane.roller.middle()
  for _ in 0..9 { helm.go_up_a_lane(:shelf, false) }

  expect goal(helm).1 == Lane.ripple.middle()
  helm.go_up_a_lane(:shelf, true)
  expect goal(helm).1 == above_water
  helm.go_down_a_lane(:shelf)
  expect goal(helm).1 == Lane.ripple.middle()
}

test "the keys take over from a pointer that was left below the seabed" {
  var helm = Helm()
  helm.touch_at(5_000, 21_000)
  helm.go_up_a_lane(:shelf, true)
  expect goal(helm) == (24_000, Lane.chop.middle())
}

test "a push lasts until the key and the pointer have both let go" {
  var helm = Helm()
  helm.hold(:push_key)
  helm.hold(:push_pointer)
  helm.let_go(:push_key)
  expect helm.controls(Dive(:dawn)).is_pushing
  helm.let_go(:push_pointer)
  expect not helm.controls(Dive(:dawn)).is_pushing
}

fn rest(edit helm: Helm, time: Milliseconds) {
  for _ in 0..time by tick { helm.step() }
}

test "a mouse in the sky leaves her on her course for a second, and then steers as a finger does" {
  var helm = Helm()
  helm.hover_at(5_000, 9_000)
  helm.hover_at(70_000, -1)
  rest(edit helm, 995)
  helm.hover_at(60_000, -4_000)
  expect goal(helm) == (5_000, 9_000)
  helm.step()
  expect goal(helm) == (60_000, above_water)
  helm.hover_at(6_000, 9_000)
  helm.step()
  expect goal(helm) == (6_000, 9_000)
}

test "any key that steers takes over from a mouse in the sky" {
  var helm = Helm()
  helm.hover_at(5_000, 9_000)
  helm.hover_at(5_000, -3_000)
  rest(edit helm, 500)
  match each("up", "down", "left") {
    "up" => helm.go_up_a_lane(:dawn, true)
    "down" => helm.go_down_a_lane(:dawn)
    else => helm.hold(:left)
  }

  helm.hover_at(6_000, -3_000)
  rest(edit helm, 2_000)
  expect goal(helm).1 > 0
}
