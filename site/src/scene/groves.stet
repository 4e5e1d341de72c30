// What's going on in each grove just now: its pulse of sap, and any weather of its own.
import shading { exp, saturate, smoothstep }

// A pulse starts in the crown, and has faded from the deepest rootlet by `sap_end`.
const sap_start: F32 = -28
const sap_end: F32 = 62
const sap_speed: F32 = 58

// After the brush is lifted, a thaw lasts this long before the frost comes back.
const thaw_seconds: F32 = 0.9

// `sap_reach` is how far the latest pulse has run below the ground, and is negative while that's
// still in the trunk. `thaw`, `chill` and `aim` run from 0.0 to 1.0. Aim shows where a brush would
// fall.
pub data GroveAir {
  sap_reach: F32 = -10,
  is_sap_false: Bool = false,
  thaw: F32 = 0,
  thaw_seconds_left: F32 = 0,
  chill: F32 = 0,
  aim: F32 = 0,
}

// When springs come faster than a pulse can run, one pulse on the screen stands for several.
pub fn GroveAir.begin_spring(edit self) {
  if @sap_reach > sap_end { (@sap_reach, @is_sap_false) = (sap_start, false) }
}

pub fn GroveAir.begin_thaw(edit self) {
  (@sap_reach, @is_sap_false, @thaw_seconds_left) = (sap_start, true, thaw_seconds)
}

pub fn GroveAir.step(
  edit self,
  seconds: F32,
  is_thaw_held: Bool,
  is_chilled: Bool,
  is_aimed_at: Bool,
) {
  @sap_reach += sap_speed * seconds
  if not is_thaw_held { @thaw_seconds_left -= seconds }
  @thaw = fade(@thaw, @thaw_seconds_left > 0, seconds * 2.2)
  @chill = fade(@chill, is_chilled, seconds * 3)
  @aim = fade(@aim, is_aimed_at, seconds * 6)
}

fn fade(level: F32, is_on: Bool, step: F32) -> F32 {
  saturate(if is_on { level + step } else { level - step })
}

// How brightly the sap shines this far down the root. A pulse has a sharp front and a long tail.
pub fn GroveAir.sap_at(self, reach: F32) -> F32 {
  behind = @sap_reach - reach
  smoothstep(-1.5, 0.5, behind) * exp(-max(behind, 0) * 0.2)
}
