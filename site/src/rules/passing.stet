// When her waves have gone by, and can no longer rock the crate or the pup.
import ./floe { Floe, floe_place }
import ./ice { rise_under }
import ./sea { Sea }
import ./units { Milliseconds, Time }
import ./wave { reach }

// The longest wave has cleared the widest floe this long after its crest arrived.
pub const passing_time = 4_000

pub proof fn is_level_once_passed(floe: Floe, sea: Sea, time: Time) {
  require every wave in sea.waves { wave.arrival_at(floe_place) + passing_time <= time }

  claim rise_under(floe.crate_ice(), sea, time) == 0

  spec left = floe_place - floe.width / 4
  spec right = floe_place + floe.width / 4
  prove every wave in sea.waves {
    wave.height_at(left, time) == 0 and wave.height_at(right, time) == 0
  } by {
    prove wave.lane.speed() * (time - wave.born)
      >= (floe_place - wave.origin) * 1_000 + wave.lane.speed() * passing_time

    // So the whole wave is beyond the floe.
    prove wave.crest_at(time) >= right + reach(wave.lane)
  }
}

// Every wave's tail is beyond the far edge of the pup's ice, which is 2 m from its middle.
pub spec fn is_past_the_pup(floe: Floe, sea: Sea, time: Time) -> Bool {
  middle = floe.pup_place else return true
  every wave in sea.waves { wave.crest_at(time) - reach(wave.lane) >= middle + 2_000 }
}

// When the tail of the last wave leaves the pup's ice. With no pup or no wave, that's at once.
pub fn past_the_pup_at(floe: Floe, sea: Sea) -> Milliseconds {
  claim every time: Time {
    if time >= 0 { (time >= result) == is_past_the_pup(floe, sea, time) }
  }

  claim result <= 0 or any wave in sea.waves { result <= wave.arrival_at(floe_place) + 4_000 }

  ice = floe.pup_ice() else return 0
  far_edge = ice.middle + ice.width / 2
  prove every wave in sea.waves {
    wave.arrival_at(far_edge + reach(wave.lane)) <= wave.arrival_at(floe_place) + 4_000
  }

  sea.waves.map(wave => wave.arrival_at(far_edge + reach(wave.lane))).max() else 0
}

pub proof fn stays_level_under_the_pup(floe: Floe, sea: Sea, now: Time, later: Time) {
  require later >= now

  claim if is_past_the_pup(floe, sea, now) {
    is_past_the_pup(floe, sea, later)
      and if floe.pup_ice() is some(ice) { ice.pose_on(sea, later).tilt == 0 }
  }

  prove every wave in sea.waves { wave.crest_at(later) >= wave.crest_at(now) }
}
