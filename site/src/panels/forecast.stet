// A chart of the summers to come, with the birds' appetite drawn across it.
import ../readings
import ../rules/broods { BroodSize }
import ./swatch { Swatch }

const years_ahead = 17
const tallest = 100_000

// Heights go by the square root, so that a small brood can be seen beside a huge one.
fn percent_high(cicadas: Int) -> F64 { (F64(cicadas) / F64(tallest)).sqrt() * 100.0 }

pub view Forecast(year: Int) {
  live due = broods.forecast(readings.cohorts)

  <figure class="forecast" aria-label="The broods to come">
    <ol>
      // A bar belongs to its summer, so that it keeps the focus as it moves along.
      for summer in year..=year + years_ahead {
        <Summer ahead={summer - year} broods={@due.filter(entry => entry.brood.summer == summer)}/>
      }
    </ol>
    <div class="appetite" style.height="{percent_high(readings.appetite)}%"></div>
    <figcaption>
      <span>"Now"</span>
      <span class="key">"The birds can eat {readings.appetite.with_commas()}"</span>
      <span>"{year + years_ahead}"</span>
    </figcaption>
  </figure>
}

view Summer(ahead: Int, broods: List<BroodSize>) {
  if broods.is_empty() { return }

  total = broods.sum(entry => entry.size)
  description = broods
    .map(entry => "{entry.brood.name()}: {entry.size.with_commas()} in {entry.brood.summer}")
    .join(". ")

  <li
    style.grid-column="{ahead + 1}"
    style.height="{percent_high(total)}%"
    tabindex="0"
    aria-label={description}
    data-tip={description}
  >
    <span class="numerals">
      for entry in broods key entry.brood { <span>{entry.brood.numeral()}</span> }
    </span>
    for entry in broods key entry.brood {
      <Swatch brood={entry.brood} style.flex-grow="{entry.size}"/>
    }
  </li>
}
