// The birds. They wheel between the trunks until a brood comes up, and then eat. If there's more
// than they can hold, they end up sitting in the grass, too fat to fly.
import shading { Quad, Rgba, Vec2, direction, mix, random, sin, smoothstep, srgb, vec2 }
import ../rules/flock { most_birds }
import ./air { Air }
import ./land
import ./shapes { oval, taper }
import ./swarm { Swarm, hunt_begins, hunt_ends }

const feathers = srgb(0x1c2238)
const breast = srgb(0xfff0d8)
const beak = srgb(0xffb830)
const size: F32 = 1.15

// Birds that aren't in the flock wait above the sky.
const away_y: F32 = -90

// A bird that has filled its belly stays down until it's back to this.
const airworthy_belly: F32 = 0.7
const digestion_per_year: F32 = 0.45

// `belly` runs from 0.0 to 1.0, and `flap` is the angle that the wings have reached in their cycle.
pub data Bird {
  at: Vec2,
  velocity: Vec2 = vec2(1, 0),
  belly: F32 = 0,
  flap: F32,
  is_stuffed: Bool = false,
}

pub fn hatch() -> List<Bird> {
  List.filled_by(most_birds, number => Bird {
    at: if number < flock.usual_birds { place_in_flock(number, 0) } else { place_away(number) },
    flap: F32(number),
  })
}

// Any bird that's still on its way to or from the flock gets there at once.
pub fn muster(edit birds: [Bird], flock_size: Int, time: F32) {
  for number, edit bird in birds {
    if number >= flock_size {
      bird.at = place_away(number)
    } else if not bird.is_stuffed {
      bird.at = place_in_flock(number, time)
    }
  }
}

pub fn step(edit birds: [Bird], flock_size: Int, swarms: [Swarm], time: F32, seconds: F32) {
  hunted = swarms.find_where(swarm => hunt_begins - 0.06 < swarm.progress < hunt_ends)
  for number, edit bird in birds {
    if number >= flock_size {
      bird.fly_to(place_away(number), 25, seconds)
    } else if bird.is_stuffed {
      bird.fly_to(vec2(bird.at.x, land.ground_y(bird.at.x) - 1), 26, seconds)
    } else if hunted is some(which) {
      swarm = swarms[which]
      bird.eat_from(swarm, number)
      bird.fly_to(swarm.prey(random(number + swarm.year), time), 55, seconds)
    } else {
      bird.fly_to(place_in_flock(number, time), 24, seconds)
    }
  }
}

pub fn Bird.digest(edit self, years: F32) {
  @belly = max(@belly - digestion_per_year * years, 0)
  if @belly < airworthy_belly { @is_stuffed = false }
}

// Every bird gets the same share of what the rules say was eaten, though some get it sooner.
fn Bird.eat_from(edit self, swarm: Swarm, number: Int) {
  finished = mix(hunt_begins, hunt_ends, 0.55 + random(number + 500) * 0.3)
  share = F32(swarm.eaten) / F32(swarm.appetite)
  @belly = max(@belly, share * smoothstep(hunt_begins, finished, swarm.progress))
  @is_stuffed = swarm.eaten == swarm.appetite and swarm.progress >= finished
}

fn Bird.fly_to(edit self, goal: Vec2, top_speed: F32, seconds: F32) {
  gap = goal - @at
  wanted = gap.normalize_or_zero() * min(gap.length() * 2.2, top_speed)
  @velocity = @velocity.mix(wanted, min(seconds * 5, 1))
  @at += @velocity * seconds
  @at.y = min(@at.y, land.ground_y(@at.x) - 1)
  @flap += seconds * (9 + max(-@velocity.y, 0) * 0.6)
}

// There are three loose flocks, and each bird trails its leader by a little.
fn place_in_flock(number: Int, time: F32) -> Vec2 {
  turn = (time - random(number) * 2.6) * 0.13 + F32(number % 3) * 2.2
  vec2(sin(turn) * 92, -19 + sin(turn * 3.3) * 5 + (random(number + 200) - 0.5) * 10)
}

fn place_away(number: Int) -> Vec2 { vec2((random(number) - 0.5) * 200, away_y) }

// ## Drawing

pub fn Bird.sprite(self) -> (Quad, Bird)? {
  if @at.y < away_y + 15 { none } else { (Quad.square(@at, size * 2), self) }
}

pub fn Bird.color_at(self, at: Vec2, air: Air) -> Rgba {
  // In these units the bird faces right, with its back on top whichever way it flies.
  flying = smoothstep(1, 4, @velocity.length())
  pitch = @velocity.y / (@velocity.length() + 0.01) * flying * 0.9 - (1 - flying) * 0.3
  facing = vec2(if @velocity.x < 0 { -1 } else { 1 }, 1)
  point = ((at - @at) * facing / size).rotate(direction(-pitch))

  plump = @belly * @belly
  body = oval(point - vec2(0, plump * 0.15), vec2(0.62 + plump * 0.2, 0.27 + plump * 0.48))
  head_at = vec2(0.6, -0.14 - plump * 0.36)
  head = (point - head_at).length() - 0.26
  bill = taper(point, head_at, head_at + vec2(0.55, 0.04), 0.15, 0)
  tail = taper(point, vec2(-0.4, 0), vec2(-1.3, -0.08), 0.1, 0.15)
  wing_tip = vec2(-0.6, 0).mix(vec2(-0.35, sin(@flap) * 1.35 - 0.2), flying)
  wing = taper(point, vec2(0.12, -0.08), wing_tip, 0.3, 0.05)

  is_breast = air.coverage(max(max(body, -wing), -point.y - point.x * 0.25 * plump) * size)
  eye = air.coverage(((point - head_at - vec2(0.08, -0.05)).length() - 0.06) * size)
  color = feathers.mix(breast, max(is_breast, eye)).mix(beak, air.coverage(max(bill, -head) * size))
  outline = min(min(min(body, head), min(bill, tail)), wing)
  air.shade(color, 0).with_alpha(air.coverage(outline * size))
}
