// The strip along the bottom: the controls for time, and the news.
import icons { Icon }
import ../controls
import ../readings
import ../timeline { Pace }

pub view Dock() {
  <footer class="dock">
    <TimeControls/>
    <div class="story">
      <p class="news" aria-live={if readings.is_rushing { "off" } else { "polite" }}>
        {readings.news}
      </p>
      <p class="hint">"Drag across some trees to give them a false spring."</p>
    </div>
  </footer>
}

view TimeControls() {
  <div class="time">
    <div class="segmented" role="group" aria-label="Speed">
      for pace in Pace.all {
        <button aria-pressed={pace == controls.pace} on.click={controls.set_pace(pace)}>
          {pace.label}
        </button>
      }
    </div>
    <div class="row">
      <button
        class="small"
        disabled={readings.population == 0}
        on.click={controls.skip_to_next_brood()}
      >
        <Icon name={icons.skip_forward}/>"Next brood"
      </button>
      <label>
        <input
          type="checkbox"
          role="switch"
          checked={controls.is_wild}
          on.change={controls.set_wild(checked)}
        />
        "Wild weather"
      </label>
    </div>
  </div>
}
