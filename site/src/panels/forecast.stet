// A chart of the summers to come, with the birds' appetite drawn across it.
import ../prospects { Prospect }
import ../readings
import ./swatch { Swatch }
import ./tipped { TippedItem }

const years_ahead = 17
const tallest = 100_000

// Heights go by the square root, so that a small brood can be seen beside a huge one.
fn height_of(cicadas: Int) -> F64 { (F64(cicadas) / F64(tallest)).sqrt() }

// These are in hundredths of the numerals' font size, and allow for a wide font. style.css keeps a
// column from being any narrower.
const column_width = 125
const numeral_gap = 10
const i_width = 40
const v_or_x_width = 75

// An upright numeral may reach halfway to the nearest bar. One that's turned fits its own column.
fn fits_upright(numeral: Str, years_to_nearest: Int) -> Bool {
  width = numeral.bytes.sum(letter => if letter == 'I' { i_width } else { v_or_x_width })
  width + numeral_gap <= years_to_nearest * column_width
}

pub view Forecast(year: Int) {
  live due = prospects.underground(readings.cohorts, readings.outlook)

  <figure class="forecast" aria-label="The broods to come">
    <ol>
      // A bar belongs to its summer, so that it keeps the focus as it moves along.
      for summer in year..=year + years_ahead {
        <Summer summer={summer} ahead={summer - year} due={@due}/>
      }
    </ol>
    <div class="appetite" style.--height="{height_of(readings.appetite)}"></div>
    <figcaption>
      <span>"Now"</span>
      <span class="key">"The birds can eat {readings.appetite.with_commas()}"</span>
      <span>"{year + years_ahead}"</span>
    </figcaption>
  </figure>
}

view Summer(summer: Int, ahead: Int, due: List<Prospect>) {
  broods = due.filter(entry => entry.brood.summer == summer)

  if broods.is_empty() { return }

  total = broods.sum(entry => entry.size)
  description = broods.map(entry => entry.describe()).join(" ")
  distances = due.map(entry => (entry.brood.summer - summer).abs())
  years_to_nearest = distances.filter(years => years > 0).min() else years_ahead

  <TippedItem tip={description} style.grid-column="{ahead + 1}">
    <span class="numerals">
      for entry in broods key entry.brood {
        numeral = entry.brood.numeral()
        <span class.turned={not fits_upright(numeral, years_to_nearest)}>{numeral}</span>
      }
    </span>
    // The numerals stand on the bar or on the birds' line, whichever is higher.
    <span class="plinth" style.--height="{height_of(max(total, readings.appetite))}">
      <span class="bar" style.--height="{height_of(total)}">
        for entry in broods key entry.brood {
          <Swatch brood={entry.brood} style.flex-grow="{entry.size}"/>
        }
        <span class="eaten" style.--height="{height_of(broods.sum(entry => entry.eaten))}"></span>
      </span>
    </span>
  </TippedItem>
}
