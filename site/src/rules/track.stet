// Where the crate or the pup has been on its ice through one dive, and when it fell.
import ./ice { Ice, rise_under }
import ./rider { is_overboard, ride }
import ./sea { Sea }
import ./units { Millimeters, Time, has_come, is_a_tick_so_far, tick }

pub type Track {
  pub readonly ice: Ice,
  pub readonly offset: Millimeters,
  pub readonly fell_at: Time?,
  // The replay's record, with an offset for the start and one for each tick since.
  offsets: List<Millimeters>,
}
  // It starts in the middle, and its last offset is the present one.
  claim @offsets.size >= 1 and @offsets[0] == 0 and @offsets[@offsets.size - 1] == @offset
  // It's past the edge from `fell_at` on and never before, and lies where it fell.
  claim @fell_at is none or is_a_tick_so_far(@fell_at, (@offsets.size - 1) * tick)
  claim every i, offset in @offsets {
    if has_come(@fell_at, i * tick) {
      offset.abs() > @ice.width / 2 and offset == @offset
    } else {
      offset.abs() <= @ice.width / 2
    }
  }

// The track goes up to `now`, and in every tick its rider obeyed its grip on this sea.
pub spec fn has_ridden(track: Track, sea: Sea, now: Time) -> Bool {
  track.offsets.size * tick == now + tick and every i in 1..track.offsets.size {
    obeys_grip(track.ice, sea, i * tick, track.offsets[i - 1], track.offsets[i])
  }
}

// A rider moves exactly when it's on its ice and the slope under it is past its grip, by at least a
// millimeter a meter. It then moves toward the lower water.
spec fn obeys_grip(ice: Ice, sea: Sea, time: Time, before: Int, after: Int) -> Bool {
  rise = rise_under(ice, sea, time)
  is_on_floe = before.abs() <= ice.width / 2
  is_past_grip = rise.abs() * 1_000 >= (ice.grip + 1) * (ice.width / 2)
  if not (is_on_floe and is_past_grip) { return after == before }
  if rise > 0 { after < before } else { after > before }
}

// The record gains one offset. The rider moves exactly when it's on its ice and that tilts past its
// grip, and only toward the side where the summed waves are lower.
pub spec fn rides_one_tick(before: Track, after: Track, sea: Sea, now: Time) -> Bool {
  ice = before.ice
  was_on_floe = before.offset.abs() <= ice.width / 2
  is_past_grip = ice.pose_on(sea, now).tilt.abs() > ice.grip
  after.offsets == before.offsets + [after.offset]
    and (after.offset != before.offset) == (was_on_floe and is_past_grip)
    and (if after.offset > before.offset { rise_under(ice, sea, now) < 0 })
    and (if after.offset < before.offset { rise_under(ice, sea, now) > 0 })
}

pub fn Track.new(ice: Ice) -> Track { Track { ice, offset: 0, fell_at: none, offsets: [0] } }

// The offset in the last tick at or before `time`.
pub fn Track.offset_at(self, time: Time) -> Millimeters {
  claim every i, offset in @offsets {
    if i * tick <= time < (i + 1) * tick { result == offset }
  }

  // Its splash is drawn from the time of its fall, so that agrees with every offset.
  claim (result.abs() > @ice.width / 2) == has_come(@fell_at, time)

  @offsets[time / tick]
}

// The farthest that it has been from the middle, either way.
pub fn Track.farthest_slide(self) -> Millimeters {
  claim every offset in @offsets { offset.abs() <= result }
  claim any offset in @offsets { offset.abs() == result }

  @offsets.map(offset => offset.abs()).max() else panic("a track has no offsets")
}

// Rides the sea through the tick that ends at `now`.
pub fn Track.step(edit self, sea: Sea, now: Time) {
  proved require now == @offsets.size * tick
  claim rides_one_tick(old self, self, sea, now)

  // A fall is final.
  claim if old @fell_at is not none { @fell_at == old @fell_at }

  @offset = ride(@ice, @offset, @ice.pose_on(sea, now).tilt)
  if is_overboard(@ice, @offset) and @fell_at is none { @fell_at = now }
  @offsets.push(@offset)
}
