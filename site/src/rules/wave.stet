// One wave: a crest with a trough on each side, which travels to the right and keeps its shape.
import ./lane { Lane }
import ./units { Millimeters, Milliseconds, Place, Time, second }

// A wave grows for as long as the orca pushes it, and reaches its full height after this.
pub const full_push = 1_200

pub type Push = Int where 0 <= it <= full_push

pub data Wave { lane: Lane, origin: Place, born: Time, pushed: Push = 0 }

pub fn Wave.crest_at(self, time: Time) -> Millimeters {
  // At every moment, and not just on the second, it has gone as far as its speed takes it.
  spec gone = result - @origin
  claim gone * 1_000 <= @lane.speed() * (time - @born) < (gone + 1) * 1_000

  @origin + (@lane.speed() * (time - @born)).floor_div(second)
}

// When the crest gets to `place`.
pub fn Wave.arrival_at(self, place: Place) -> Milliseconds {
  // That's the first millisecond at which it's there or beyond.
  claim every time: Time { (@crest_at(time) >= place) == (time >= result) }

  @born + ((place - @origin) * second).ceil_div(@lane.speed())
}

// How high the crest stands. Before the wave is born, that's 0.
pub fn Wave.size_at(self, time: Time) -> Millimeters {
  claim 0 <= result <= @lane.full_height
  claim if time <= @born { result == 0 }
  claim (result == @lane.full_height) == (@pushed == full_push and time >= @born + full_push)

  @lane.full_height * (time - @born).clamp(0, @pushed) / full_push
}

// How far this wave lifts the water at one place.
pub fn Wave.height_at(self, place: Place, time: Time) -> Millimeters {
  claim never panics

  profile(@size_at(time), reach(@lane), place - @crest_at(time))
}

// How far a wave is felt on each side of its crest. This puts its troughs one length apart.
pub fn reach(lane: Lane) -> Millimeters { lane.length * 866 / 1000 }

// The shape is (1 - u²)³(1 - 9u²), for u from -1 to 1. Its troughs lack just as much water as its
// crest holds, so a wave that comes at the wrong time takes away from the others.
fn profile(size: Millimeters, width: Millimeters, offset: Millimeters) -> Millimeters {
  // Every wave is far inside these limits, which keep the products below from overflowing.
  proved require 0 <= size <= 10_000 and width <= 100_000 and offset.abs() <= 10_000_000_000
  claim never panics
  claim -8 * size <= result <= size
  claim if offset.abs() >= width { result == 0 }

  if size == 0 or offset.abs() >= width { return 0 }
  one = 100_000
  square = offset * offset * one / (width * width)
  prove 0 <= square <= one
  rest = one - square
  size * (rest * rest / one * rest / one) * (one - 9 * square) / (one * one)
}

pub proof fn travels_at_its_speed(wave: Wave, place: Place, time: Time) {
  require time <= 99_000_000, place <= 999_000_000

  claim wave.crest_at(time + second) == wave.crest_at(time) + wave.lane.speed()

  // Once she has let it go, the whole shape moves with the crest.
  claim if time >= wave.born + wave.pushed {
    wave.height_at(place + wave.lane.speed(), time + second) == wave.height_at(place, time)
  }
}

pub proof fn peaks_at_its_crest(wave: Wave, place: Place, time: Time) {
  spec crest = wave.crest_at(time)
  claim wave.height_at(place, time) <= wave.size_at(time)
  claim if place == crest { wave.height_at(place, time) == wave.size_at(time) }

  // It moves no water that's a whole length away.
  claim if (place - crest).abs() >= wave.lane.length { wave.height_at(place, time) == 0 }
}
