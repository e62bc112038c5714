import ./coach { plan_for }
import ./helpers { played }

// A model in meters and seconds, which shares only the tables with the game. Each crest is a lane,
// and the time when it's at 72 m.
type Crest = (Lane, F64)

fn water_at(crests: [Crest], place: F64, time: F64) -> F64 {
  crests.sum(((lane, due)) => {
    length = F64(lane.length) / 1_000.0
    along = (place - 72.0 - (1.561 * length).sqrt() * (time - due)) / (0.866 * length)
    shape = max(0.0, 1.0 - along * along).powi(3) * (1.0 - 9.0 * along * along)
    F64(lane.full_height) / 1_000.0 * shape
  })
}

fn would_fall(crests: [Crest], middle: F64, width: F64, grip: F64) -> Bool {
  var offset = 0.0
  for step in -2_400..1_000 {
    time = F64(step) * 0.005
    rise =
      water_at(crests, middle + width / 4.0, time) - water_at(crests, middle - width / 4.0, time)
    slope = rise / (width / 2.0)
    offset -= slope.sign() * ((slope.abs() - grip) / 2.0).clamp(0.0, 0.045)
    if offset.abs() > width / 2.0 { return true }
  }

  false
}

fn modeled(crests: [Crest], floe: Floe) -> Prospect {
  if floe.pup_place is some(place) and would_fall(crests, F64(place) / 1_000.0, 4.0, 0.34) {
    :tips_the_pup
  } else if would_fall(crests, 72.0, F64(floe.width) / 1_000.0, F64(floe.grip) / 1_000.0) {
    :wins
  } else {
    :too_weak
  }
}

// The slowest lane comes first. Each digit of `mix`, in base 3, times one of the others.
fn can_win_on_time(lanes: [Lane], floe: Floe) -> Bool {
  for mix in 0..Int(3).pow(lanes.size - 1) {
    var crests: List<Crest> = [(lanes[0], 0.0)]
    for i, lane in lanes[1..] {
      crests.push((lane, [-0.05, 0.0, 0.05][mix / Int(3).pow(i) % 3]))
    }

    if modeled(crests, floe) == :wins { return true }
  }

  false
}

fn choices_at(floe: Floe) -> List<List<Lane>> {
  List.filled_by(
    (1 << floe.lanes().size) - 1,
    i => floe.lanes().filter(lane => ((i + 1) >> Int(lane)) % 2 == 1),
  )
}

test "every choice of lanes, at every floe, is judged as a plain model judges it" {
  set_time_limit(120s)
  floe = each(Floe.all)
  for lanes in choices_at(floe) {
    exact = modeled(lanes.map(lane => (lane, 0.0)), floe)
    wanted: Prospect = if exact != :wins and can_win_on_time(lanes, floe) {
      :only_just_wins
    } else {
      exact
    }

    // The model doesn't round. In the game's whole millimeters, this crate stops 7 mm short.
    is_a_hair_short = floe == :aurora and lanes == [Lane.ripple, :roller, :surge, :swell]
    expect (lanes, prospect_of(lanes, floe))
      == (lanes, if is_a_hair_short { :only_just_wins } else { wanted })
  }
}

test "lanes are ruled out just when no mix of early, exact and late crests wins" {
  set_time_limit(120s)
  var misjudged = List<(Floe, List<Lane>)>()
  for floe in Floe.all {
    for lanes in choices_at(floe) {
      // She may raise them in any order.
      is_ruled_out = prospect_of(lanes.reversed(), floe) is :too_weak | :tips_the_pup
      if is_ruled_out == can_win_on_time(lanes, floe) { misjudged.push((floe, lanes)) }
    }
  }

  expect misjudged == []
}

test "whole waves are judged to win just when their dive is won" {
  floe = each(Floe.all)
  for lag in -2_000..=2_000 by 250 {
    dive = played(floe, plan_for(floe), lag: lag)
    expect (lag, would_win_if_whole(dive.sea, floe)) == (lag, dive.is_won())
  }
}
