// The title, the head count, the date and the tools.
import icons { Icon }
import extra/zoomable/buttons
import ../controls
import ../readings { Date }
import ./almanac { Almanac }
import ./help { Help }

pub view Masthead(date: Date) {
  var shows_almanac = false
  var shows_help = false

  <header class="masthead">
    <hgroup>
      <h1>"Seventeen Years to Say Hello"</h1>
      <p class="population">"{readings.population.with_commas()} underground"</p>
    </hgroup>
    <p class="date">
      <strong>"{date.year}"</strong>
      if not readings.is_rushing { <span class="season">{date.season.name}</span> }
    </p>
    <div class="tools">
      <buttons.Buttons
        can_zoom_in={controls.viewport.can_zoom_in()}
        can_zoom_out={controls.viewport.is_zoomed()}
        on.zoom={controls.zoom_by(value)}
      />
      <button class="small" on.click={@shows_almanac = true}>
        <Icon name={icons.book_open}/><span>"Almanac"</span>
      </button>
      <button class="small" on.click={@shows_help = true}>
        <Icon name={icons.info}/><span>"How it works"</span>
      </button>
    </div>
  </header>
  if @shows_help { <Help on.close={@shows_help = false}/> }
  if @shows_almanac {
    <Almanac year={date.year} on.close={@shows_almanac = false}/>
  }
}
