import ../rules/flock { Flock }
import ../rules/root { Adult }

// The birds as they are when this many cicadas have been up for nine tenths of their summer.
fn birds_after(cicadas: Size) -> List<Bird> {
  adults = List.filled_by(cicadas, k => Adult {
    kind: :seventeen,
    count: 17,
    grove: k / 10_000,
    burrow: k % 10_000,
  })

  var birds = hatch(), swarms = [Swarm.new(2072, Flock().hunt(adults), 6000)]
  for tick in 0..200 {
    swarms[0].progress = F32(tick) / 220
    step(edit birds, 40, swarms, F32(tick) / 20, 0.05)
  }

  birds
}

test "a huge brood leaves every bird of the flock stuffed in the grass, and no others" {
  birds = birds_after(30_000)
  expect birds[..40].all(bird => bird.is_stuffed and bird.at.y > -4)
  expect birds[40..].all(bird => bird.sprite() is none)
}

test "a small brood leaves the birds hungry and flying" {
  expect birds_after(2000)[..40].all(bird => 0 < bird.belly < 0.3 and bird.at.y < -6)
}

test "a stuffed bird can fly again within a year" {
  var bird = birds_after(30_000)[0]
  bird.digest(0.3)
  expect bird.is_stuffed
  bird.digest(0.7)
  expect not bird.is_stuffed
}
