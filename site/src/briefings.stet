// What each floe's opening card says.
import ./rules/floe { Floe }

pub table briefing_for(floe: Floe) -> Str {
  :dawn    => "Rock that crate of fish off the ice, on one breath. Long waves outrun short ones, so raise a slow wave up high, then go deep and send a fast one after it."
  :noon    => "This crate sits on rougher ice. Bring three waves in together."
  :shelf   => "There's no deep water here. You have three slow waves, and little room for error."
  :squall  => "Nine seconds of air. There's no time for a ripple, so start deep and work fast."
  :dusk    => "A wide floe hardly feels short waves. Use the three longest."
  :aurora  => "The crate is frozen on. It will take four or five waves, all at once."
  :nursery => "Tip the crate, but not the seal pup. Choose two waves that are still apart as they pass it, and only meet at the crate."
  :sleeper => "This crate takes three waves, and the wrong three will tip the pup. Find lanes whose waves don't pile up on the way."
  :hush    => "It takes four waves to shift this crate, and all five are likely to tip the pup. Which lane will you leave out?"
}
