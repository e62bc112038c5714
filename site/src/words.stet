// How the game's numbers are written.
import ./rules/units { Milliseconds }

pub fn in_seconds(time: Milliseconds) -> Text { "{(F64(time) / 1_000.0).to_fixed(1)} s" }
