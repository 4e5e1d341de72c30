// What's going on in each grove just now: its pulse of sap, and any weather of its own.
import shading { exp, saturate, smoothstep }

// A pulse starts in the crown, and has faded from the deepest rootlet by `sap_end`.
const sap_start: F32 = -28
const sap_end: F32 = 62
const sap_speed: F32 = 58
const long_gone: F32 = 1000

// After the brush is lifted, a thaw lasts this long before the frost comes back.
const thaw_seconds: F32 = 0.9

// `spring_reach` is how far the latest spring's pulse has run below the ground, and is negative
// while that's still in the trunk. `thaw_reach` is the same for a thaw's, so that neither hides the
// other. `thaw`, `chill` and `aim` run from 0.0 to 1.0. Aim shows where a brush would fall.
pub data GroveAir {
  spring_reach: F32 = -10,
  thaw_reach: F32 = long_gone,
  thaw: F32 = 0,
  thaw_seconds_left: F32 = 0,
  chill: F32 = 0,
  aim: F32 = 0,
}

// When springs come faster than a pulse can run, one pulse on the screen stands for several.
pub fn GroveAir.begin_spring(edit self) {
  if @spring_reach > sap_end { @spring_reach = sap_start }
}

pub fn GroveAir.begin_thaw(edit self) {
  (@thaw_reach, @thaw_seconds_left) = (sap_start, thaw_seconds)
}

pub fn GroveAir.fall_still(edit self) { self = GroveAir { spring_reach: long_gone, aim: @aim } }

pub fn GroveAir.step(
  edit self,
  seconds: F32,
  is_thaw_held: Bool,
  is_chilled: Bool,
  is_aimed_at: Bool,
) {
  @spring_reach += sap_speed * seconds
  @thaw_reach += sap_speed * seconds
  if not is_thaw_held { @thaw_seconds_left -= seconds }
  @thaw = fade(@thaw, @thaw_seconds_left > 0, seconds * 2.2)
  @chill = fade(@chill, is_chilled, seconds * 3)
  @aim = fade(@aim, is_aimed_at, seconds * 6)
}

fn fade(level: F32, is_on: Bool, step: F32) -> F32 {
  saturate(if is_on { level + step } else { level - step })
}

// How brightly the sap shines this far down the root.
pub fn GroveAir.sap_at(self, reach: F32) -> F32 {
  max(glow(@spring_reach - reach), glow(@thaw_reach - reach))
}

// A pulse has a sharp front and a long tail.
fn glow(behind: F32) -> F32 { smoothstep(-1.5, 0.5, behind) * exp(-max(behind, 0) * 0.2) }
