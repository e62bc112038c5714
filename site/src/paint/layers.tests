import ../rules/helpers { sea_of }
import ../rules/lane { Lane }
import ./water { surface_line }

type Meters = Int where 0 <= it <= 42
type Tenths = Int where 0 <= it <= 200
type Pixels = Int where 300 <= it <= 900

test "the lines in the replay add up to the line of the surface" (
  runs: [(Lane, Meters, Tenths)],
  tenths: Tenths,
  width: Pixels,
) {
  sea = sea_of(runs[..min(runs.size, 5)].map(((lane, x, born)) => (lane, x * 1_000, born * 50)))
  camera = Camera(F64(width), 500.0)
  layers = sea.waves.map(wave => layer_line(camera, wave, tenths * 100, 0.0))
  for i, (x, y) in surface_line(camera, sea, tenths * 100) {
    expect layers.all(layer => layer[i].0 == x)
    expect (y - camera.waterline).is_near(layers.sum(layer => layer[i].1), 0.000_001)
  }
}

test "the names of the surface and its layers are a line apart, however short the canvas" {
  camera = Camera(400.0, F64(each(15..=70) * 10))
  rows = [camera.waterline + 12.0] + Lane.all.map(lane => label_y(camera, lane))
  for i in 1..rows.size { expect rows[i] - rows[i - 1] >= 13.0 }
}
