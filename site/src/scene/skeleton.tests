import shading { vec2 }

const habit = Habit {
  base: vec2(0, 0),
  heading: vec2(0, 1),
  base_radius: 2,
  center: vec2(0, 20),
  size: vec2(10, 20),
  shoots: 60,
  step: 1.5,
}

test "every limb grows from an earlier one, is no thicker, and stays near the oval" (seed: u8) {
  limbs = grow(habit, seed)
  expect limbs.size > habit.shoots
  for at, limb in limbs {
    expect limb.from == habit.base
      or limbs[..at].any(parent => parent.to == limb.from and parent.to_radius >= limb.from_radius)
    expect ((limb.to - habit.center) / (habit.size + 4)).length() < 1
  }
}
