// Grows the branching shape of a crown or of a root. Each shoot picks a spot inside an oval, and
// winds toward it from whichever part of the plant is handiest.
import math { tau }
import shading { Quad, Vec2, direction, random, sqrt }
import ./shapes

// `size` is half of the oval's width and height, and `step` is the length of one limb.
pub data Habit {
  base: Vec2,
  heading: Vec2,
  base_radius: F32,
  center: Vec2,
  size: Vec2,
  shoots: Size,
  step: F32,
}

// `reach` is how far the sap has to travel from the base to this limb.
pub data Limb { from: Vec2, to: Vec2, from_radius: F32, to_radius: F32, reach: F32 }

// `load` is how many joints this one feeds, counting itself.
data Joint { at: Vec2, heading: Vec2, parent: Size, reach: F32, load: Size = 1 }

const longest_shoot = 40

// Each limb is followed by all those that grow from it, so a run of them is a patch of the plant.
pub fn grow(habit: Habit, seed: Int) -> List<Limb> {
  var joints: List<Joint> = [Joint { at: habit.base, heading: habit.heading, parent: 0, reach: 0 }]
  for shoot in 0..habit.shoots {
    // The first shoots go to the rim, and become the main boughs.
    shoot_seed = seed * 10_000 + shoot * 3
    distance = if shoot < 5 { 1 } else { sqrt(random(shoot_seed)) }
    angle = (F32(shoot) * 0.382 + random(seed)) * tau
    add_shoot(
      edit joints,
      habit.center + direction(angle) * habit.size * distance,
      habit.step,
      shoot_seed,
    )
  }

  for at in reverse 1..joints.size { joints[joints[at].parent].load += joints[at].load }

  var limbs = List<Limb>()
  add_limbs(edit limbs, joints, 0, habit.base_radius / girth(joints.size))
  limbs
}

fn add_shoot(edit joints: List<Joint>, goal: Vec2, step: F32, seed: Int) {
  var tip = 0
  for at, joint in joints {
    if joint.effort_to_reach(goal) < joints[tip].effort_to_reach(goal) { tip = at }
  }

  for count in 0..longest_shoot {
    from = joints[tip]
    gap = goal - from.at

    // A shoot that has passed its goal stops, or it would wind round it.
    if gap.length() < step * 0.8 or (count > 0 and gap.dot(from.heading) < 0) { return }
    wobble = direction(random(seed * longest_shoot + count) * tau) * 0.55
    heading = (from.heading + gap.normalize_or_zero() * 1.2 + wobble).normalize_or_zero()
    joints.push(Joint {
      at: from.at + heading * step,
      heading,
      parent: tip,
      reach: from.reach + step,
    })

    tip = joints.size - 1
  }
}

// A plant favors short paths back to its base, and dislikes sharp turns.
fn Joint.effort_to_reach(self, goal: Vec2) -> F32 {
  gap = goal - @at
  gap.length() * 1.35 - gap.dot(@heading) * 0.35 + @reach * 0.58
}

// As in a real tree, a limb is thicker the more that it feeds.
fn girth(load: Size) -> F32 { F32(load).pow(0.6) }

fn add_limbs(edit limbs: List<Limb>, joints: [Joint], parent: Size, tip_radius: F32) {
  for at in parent + 1..joints.size {
    joint = joints[at]
    if joint.parent != parent { continue }
    radius = tip_radius * girth(joint.load)
    from_radius = min(tip_radius * girth(joints[parent].load), radius * 1.3)
    limbs.push(Limb {
      from: joints[parent].at,
      to: joint.at,
      from_radius,
      to_radius: if joint.load == 1 { radius * 0.3 } else { radius },
      reach: joint.reach,
    })

    add_limbs(edit limbs, joints, at, tip_radius)
  }
}

pub fn Limb.quad(self, margin: F32) -> Quad { Quad.stroke(@from, @to, @from_radius + margin) }

// How far a place is outside the limb. It's negative inside.
pub fn Limb.distance_to(self, at: Vec2) -> F32 {
  shapes.taper(at, @from, @to, @from_radius, @to_radius)
}
