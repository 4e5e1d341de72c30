// Puts what has just happened into words.
import ./timeline { Event, FalseSpring, Timeline }

pub const opening = "A hundred thousand cicadas are counting, and Brood X has just reached 17."

pub fn taken_back(year: Int) -> Text { "{year}: Your thaw is taken back." }

// Returns none if nothing has happened that's worth telling.
pub fn of(events: [Event], timeline: Timeline) -> Text? {
  sentences = events.filter_map(event => match event {
    :thawed(_, so_far) => some(thaw(so_far))
    :already_awake(year) => "{year}: Those trees are already awake."
    :emerged(year, _, appetite) => emergence(year, appetite, timeline)
    :held_back(cicadas) => "Cold soil keeps {cicadas.with_commas()} down for another year."
    :sap_rose | :hatched => none
  })

  if sentences.is_empty() { none } else { sentences.join(" ") }
}

fn thaw(spring: FalseSpring) -> Text {
  cause = if spring.is_freak { "A freak thaw" } else { "Your thaw" }
  groves = spring.groves.with_noun("grove", "groves")
  count = if spring.cicadas == 1 { "cicada counts" } else { "cicadas count" }
  "{spring.year}: {cause} wakes {groves}, and {spring.cicadas.with_commas()} {count} a year that never was."
    + already_due(spring)
}

// The sentence to add if a thaw can't move some of its cicadas.
fn already_due(spring: FalseSpring) -> Text {
  is_all = spring.already_due == spring.cicadas
  who = match spring.already_due {
    0 => return ""
    1 => if is_all { "It was" } else { "1 of them was" }
    else => if is_all { "They were" } else { "{spring.already_due.with_commas()} of them were" }
  }

  " {who} already due this summer, and can't come up any sooner."
}

fn emergence(year: Int, appetite: Size, timeline: Timeline) -> Text {
  emergences = timeline.almanac.filter(emergence => emergence.brood.summer == year)
  names = emergences.map(emergence => emergence.brood.name()).join(" and ")
  verb = if emergences.size == 1 { "comes up" } else { "come up together" }
  size = emergences.sum(emergence => emergence.size())
  eaten = emergences.sum(emergence => emergence.eaten)
  fate = if eaten == size {
    "The birds eat every one."
  } else if eaten < appetite or eaten * 2 > size {
    "The birds eat {eaten.with_commas()} of them."
  } else {
    "The birds are full after {eaten.with_commas()}."
  }

  "{year}: {names} {verb}, {size.with_commas()} strong. {fate}"
}
