import ../rules/floe { Floe }

test "the wide view has the whole sea, with the waterline two fifths of the way down" {
  camera = Camera(860.0, 500.0)
  expect camera.x_of(0).is_near(0.0, 0.001) and camera.x_of(sea_width).is_near(860.0, 0.001)
  expect camera.y_of_depth(0) == 200.0 and camera.y_of_height(1_000).is_near(187.0, 0.001)
}

type Pixels = Int where 200 <= it <= 4_000
type Percent = Int where 0 <= it <= 100

test "a pointer finds the place that's drawn under it, and the floe is always in view" (
  width: Pixels,
  height: Pixels,
  zoom: Percent,
) {
  camera = Camera(F64(width), F64(height), zoom: F64(zoom) / 100.0)
  expect camera.place_at(camera.x_of(12_345)) == 12_345
  expect camera.depth_at(camera.y_of_depth(6_789)) == 6_789
  expect 0.0 < camera.x_of(floe_place - 6_000) and camera.x_of(floe_place + 6_000) < F64(width)
}

test "a pup is always in view, on its ice or beside it, and so is the crate's floe" (
  width: Pixels,
  height: Pixels,
  zoom: Percent,
) {
  for place in Floe.all.filter_map(floe => floe.pup_place) {
    camera = Camera(F64(width), F64(height), zoom: F64(zoom) / 100.0, pup_place: place)
    expect camera.x_of(place - 2_045) - 2.5 * camera.meter() > 0.0
    expect camera.x_of(floe_place + 6_000) < F64(width)

    // All five waves make 4.25 m, and its ice and its raised head add 2 m at most.
    expect camera.y_of_height(6_250) > 0.0
  }
}
