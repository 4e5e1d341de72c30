// What the almanac's picture shows: each brood's past and outlook, along the years.
import ./rules/almanac { Emergence, Upset }
import ./rules/broods { Brood }
import ./rules/outlook { Outlook }

pub data Dot { year: Int, size: Int, is_past: Bool }

// `brood` is any generation of the row's brood.
pub data Row { brood: Brood, dots: List<Dot>, dies_out: Int? }

pub data Chronicle {
  first_year: Int,
  now: Int,
  last_year: Int,
  rows: List<Row>,
  upsets: List<Upset>,
}

pub fn Chronicle.of(now: Int, past: [Emergence], upsets: [Upset], future: Outlook) -> Chronicle {
  // Any brood of the outlook that never comes up again is up now, so it's in the past too.
  rows = broods.one_of_each((past + future.emergences).map(entry => entry.brood)).map(brood => Row {
    brood,
    dots: dots_of(brood, past, true) + dots_of(brood, future.emergences, false),
    dies_out: future.fate_of(brood)?.dies_out,
  })

  Chronicle {
    first_year: past.first()?.brood.summer else now,
    now,
    last_year: if future.fates.is_empty() { now } else { now + outlook.years_ahead },
    rows,
    upsets,
  }
}

fn dots_of(brood: Brood, emergences: [Emergence], is_past: Bool) -> List<Dot> {
  emergences
    .filter(entry => entry.brood.number() == brood.number())
    .map(entry => Dot { year: entry.brood.summer, size: entry.size(), is_past })
}
