// Each floe has its own time of day, and each wave its own color.
import ../rules/floe { Floe }
import ../rules/lane { Lane }

pub table Light | zenith: Literal | horizon: Literal | peaks: Str | snow: Str | shallows: Str
    | deeps: Str | sun_height: F64 {
  dawn   | "#41629f" | "#ffd0b0" | "#8386b4" | "#ffe6dc" | "#2386a6" | "#0c2f4e" | 0.42
  noon   | "#2f7fd0" | "#d4efff" | "#6f9cc6" | "#ffffff" | "#1690b4" | "#093658" | 0.78
  haze   | "#4d9cb0" | "#f3f2d4" | "#7fabb0" | "#fbfff2" | "#1d9a9c" | "#0b3f4c" | 0.6
  squall | "#3a4658" | "#aab8c4" | "#66778b" | "#dbe4ec" | "#356f84" | "#101f30" | 0.55
  dusk   | "#352a66" | "#ff9a70" | "#6a4a82" | "#ffc2b0" | "#35689a" | "#141c44" | 0.3
  night  | "#040a20" | "#1c4660" | "#091a30" | "#7fa9c4" | "#15587a" | "#06152c" | 0.74
  blush  | "#7a7fc4" | "#ffdde6" | "#a58fc0" | "#fff2f6" | "#2f93b0" | "#123658" | 0.5
  gold   | "#2b6f8a" | "#ffd978" | "#7a8a8c" | "#fff0c8" | "#1f8490" | "#0a2e40" | 0.22
  gloam  | "#161c4e" | "#8f8fd0" | "#343a78" | "#b9bdf0" | "#27568e" | "#0a1436" | 0.12
}

pub table light_at(floe: Floe) -> Light {
  :dawn    => :dawn
  :noon    => :noon
  :shelf   => :haze
  :squall  => :squall
  :dusk    => :dusk
  :aurora  => :night
  :nursery => :blush
  :sleeper => :gold
  :hush    => :gloam
}

pub table color_of(lane: Lane) -> Literal {
  :ripple => "#ffe466"
  :chop   => "#ffa05a"
  :roller => "#ff7aa8"
  :surge  => "#c3a2ff"
  :swell  => "#66f0c0"
}
