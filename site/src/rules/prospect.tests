// A model in meters and seconds, which shares only the tables with the game. Every crest is at 72 m
// when the time is 0.
fn water_at(lanes: [Lane], place: F64, time: F64) -> F64 {
  lanes.sum(lane => {
    length = F64(lane.length) / 1_000.0
    along = (place - 72.0 - (1.561 * length).sqrt() * time) / (0.866 * length)
    shape = max(0.0, 1.0 - along * along).powi(3) * (1.0 - 9.0 * along * along)
    F64(lane.full_height) / 1_000.0 * shape
  })
}

fn would_fall(lanes: [Lane], middle: F64, width: F64, grip: F64) -> Bool {
  var offset = 0.0
  for step in -2_400..1_000 {
    time = F64(step) * 0.005
    rise = water_at(lanes, middle + width / 4.0, time) - water_at(lanes, middle - width / 4.0, time)
    slope = rise / (width / 2.0)
    offset -= slope.sign() * ((slope.abs() - grip) / 2.0).clamp(0.0, 0.045)
    if offset.abs() > width / 2.0 { return true }
  }

  false
}

test "every choice of lanes, at every floe, is judged as a plain model judges it" {
  set_time_limit(120s)
  floe = each(Floe.all)
  for picks in 1..1 << floe.lanes().size {
    lanes = floe.lanes().filter(lane => (picks >> Int(lane)) % 2 == 1)
    wanted: Prospect = if floe.pup_place is some(place)
        and would_fall(lanes, F64(place) / 1_000.0, 4.0, 0.34) {
      :tips_the_pup
    } else if would_fall(lanes, 72.0, F64(floe.width) / 1_000.0, F64(floe.grip) / 1_000.0) {
      :wins
    } else {
      :too_weak
    }

    // The model doesn't round. In the game's whole millimeters, this crate stops 7 mm short.
    is_a_hair_short = floe == :aurora and lanes == [Lane.ripple, :roller, :surge, :swell]
    expect (lanes, prospect_of(lanes, floe))
      == (lanes, if is_a_hair_short { :too_weak } else { wanted })
  }
}
