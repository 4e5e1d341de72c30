// The strip along the bottom: the controls for time, the news and the forecast.
import icons { Icon }
import ../controls
import ../prospects
import ../readings
import ../rules/root { Grove }
import ../scene/leaves { Species }
import ../timeline { Pace }
import ./forecast { Forecast }
import ./swatch { Swatch }

const most_cohorts_shown = 3

pub view Dock(year: Int) {
  // This only matters in a small window, where style.css shows the button that changes it.
  var is_chart_folded = true

  <footer class="dock">
    <TimeControls is_chart_folded={edit @is_chart_folded}/>
    <div class="story">
      <p class="news" aria-live={if readings.is_rushing { "off" } else { "polite" }}>
        {readings.news}
      </p>
      if readings.is_extinct {
        <p class="hint">
          "The last brood is gone. "
          <button class="link" on.click={controls.replant()}>"Start a new forest"</button>
        </p>
      } else {
        if controls.aimed_at is some(grove) { <GroveCounts grove={grove}/> }
        if controls.aimed_at is none or not controls.has_brushed {
          <p class="hint">"Drag across some trees to give them a false spring."</p>
        }
      }
    </div>
    <div class="future" class.folded={@is_chart_folded}>
      <Forecast year={year}/>
      if not readings.is_extinct {
        <p class="prospects">
          for at, sentence in prospects.summary(readings.outlook) key at {
            <span>{sentence}</span>" "
          }
        </p>
      }
    </div>
  </footer>
}

view TimeControls(edit is_chart_folded: Bool) {
  <div class="time">
    <div class="segmented" role="group" aria-label="Speed">
      for pace in Pace.all {
        <button aria-pressed={pace == controls.pace} on.click={controls.set_pace(pace)}>
          {pace.label}
        </button>
      }
    </div>
    <button
      class="small icon fold"
      aria-label="Chart"
      aria-expanded={not @is_chart_folded}
      on.click={@is_chart_folded = not @is_chart_folded}
    >
      <Icon name={icons.chart_column}/>
    </button>
    <div class="row">
      <button class="small" disabled={readings.is_extinct} on.click={controls.skip_to_next_brood()}>
        <Icon name={icons.skip_forward}/>"Next brood"
      </button>
      <button class="small" disabled={not controls.can_take_back} on.click={controls.take_back()}>
        <Icon name={icons.undo_2}/><span>"Take back"</span>
      </button>
      <label>
        <input
          type="checkbox"
          role="switch"
          checked={controls.is_wild}
          on.change={controls.set_wild(checked)}
        />
        "Wild weather"
      </label>
    </div>
  </div>
}

// How far the largest few cohorts under one tree have counted.
view GroveCounts(grove: Grove) {
  cohorts =
    readings.cohorts.filter(cohort => cohort.grove == grove).sorted_by(cohort => -cohort.size)

  <p class="counts">
    <strong>{Species.all[grove].label}</strong>
    if cohorts.is_empty() { <span>"Nobody is counting here."</span> }
    for at, cohort in cohorts[..min(cohorts.size, most_cohorts_shown)] key at {
      <span>
        <Swatch brood={cohort.brood}/>
        "{cohort.size.with_commas()} at {cohort.count} of {cohort.brood.kind.pulses}"
      </span>
    }
    if cohorts.size > most_cohorts_shown { <span>"and others"</span> }
  </p>
}
