// How the game's numbers are written.
import ./rules/units { Millimeters, Milliseconds, Slope }

pub fn in_seconds(time: Milliseconds, places: Int = 1) -> Text {
  "{(F64(time) / 1_000.0).to_fixed(places)} s"
}

pub fn in_meters(length: Millimeters, places: Int = 1) -> Text {
  "{(F64(length) / 1_000.0).to_fixed(places)} m"
}

pub fn in_degrees(slope: Slope) -> Text {
  "{(F64(slope.abs()) / 1_000.0).atan().to_degrees().to_fixed(0)}°"
}

pub fn in_breaths(count: Int) -> Text { count.with_noun("breath", "breaths") }
