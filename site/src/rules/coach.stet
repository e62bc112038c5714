// Plays a dive with the same controls as a player has. It shows how a floe can be won, and the
// tests use it to check that each one can.
import ./dive { Controls, Dive }
import ./floe { Floe }
import ./lane { Lane }
import ./orca { above_water }
import ./timing { ring_place }
import ./units { Millimeters }

// Where to start the first run, and the lanes to use in order.
pub data Plan { start: Millimeters, lanes: List<Lane> }

pub table plan_for(floe: Floe) -> Plan {
  :dawn    => Plan { start: 24_000, lanes: [:ripple, :surge] }
  :noon    => Plan { start: 20_000, lanes: [:ripple, :roller, :swell] }
  :shelf   => Plan { start: 18_000, lanes: [:ripple, :chop, :roller] }
  :squall  => Plan { start: 18_000, lanes: [:roller, :surge, :swell] }
  :dusk    => Plan { start: 12_000, lanes: [:roller, :surge, :swell] }
  :aurora  => Plan { start: 12_000, lanes: [:ripple, :chop, :roller, :surge, :swell] }
  :nursery => Plan { start: 24_000, lanes: [:chop, :swell] }
  :sleeper => Plan { start: 20_000, lanes: [:ripple, :chop, :surge] }
  :hush    => Plan { start: 12_000, lanes: [:ripple, :chop, :roller, :swell] }
}

// With a `lag`, each run after the first starts that much further behind its ring than the last.
pub fn Plan.controls(self, dive: Dive, lag: Millimeters = 0) -> Controls {
  orca = dive.orca
  if dive.activity is :running(_) {
    return Controls { x: orca.x, depth: orca.depth, is_pushing: true }
  }

  lane = @lanes.get(dive.sea.waves.size) else return Controls { x: orca.x, depth: above_water }
  ring = ring_place(dive, lane)
  goal = ring.map(place => place - lag * dive.sea.waves.size) else @start

  // She trails a moving point by a third of a second, so she aims that far ahead of a ring.
  lead = if ring is none { 0 } else { lane.speed() / 3 }
  is_there = dive.open_lane() == lane and (orca.x - goal).abs() < 150
  Controls { x: goal + lead, depth: lane.middle(), is_pushing: is_there }
}
