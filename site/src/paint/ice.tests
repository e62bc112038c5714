import ../rules/coach { plan_for }
import ../rules/helpers { played }

test "the crate is drawn standing on the middle of a level floe" {
  // A meter is 10 pixels across and 13 up, and the crate's middle is 0.6 + 0.75 m above the water.
  (x, y) = crate_point(Camera(860.0, 500.0), Dive(:dawn), 0, 0)
  expect x.is_near(720.0, 0.001) and y.is_near(182.45, 0.001)
}

test "the crate is drawn going downhill as it slides, and falls from where it left the ice" {
  camera = Camera(860.0, 500.0)
  dive = played(:dawn, plan_for(:dawn))
  fell = dive.crate.fell_at else panic("the coach should win")
  edge = crate_point(camera, dive, dive.crate.offset, fell)
  expect edge.1 > crate_point(camera, dive, 0, fell).1 + 5.0
  expect fallen_crate_point(camera, dive, fell, fell) == edge
}
