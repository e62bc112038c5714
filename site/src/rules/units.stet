// The rules count in whole millimeters and milliseconds, so that sums of waves are exact, and a
// replay comes out the same on every machine.

pub type Millimeters = Int
pub type Milliseconds = Int
pub type MillimetersPerSecond = Int

// A place along the sea, and a time since the dive began. A dive covers less than a thousandth of
// these ranges, which are here so that no product of them can overflow.
pub type Place = Int where -1_000_000_000 <= it <= 1_000_000_000
pub type Time = Int where -100_000_000 <= it <= 100_000_000

// A rise in millimeters for each meter across. It's positive when the right side is higher.
pub type Slope = Int

pub const second = 1000

// The game moves on by this much at a time.
pub const tick = 5

// Places are measured rightward from the left end of the sea.
pub const sea_width = 86_000

pub spec fn is_a_tick_so_far(event: Time?, now: Int) -> Bool {
  event is some(time) and 0 < time <= now and time % tick == 0
}

pub spec fn has_come(event: Time?, time: Int) -> Bool { event is some(start) and start <= time }
