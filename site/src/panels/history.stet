// The almanac's picture, which has a row of dots for each brood and the years running across.
import browser
import widgets/list_keys
import ../chronicle { Chronicle, Row }
import ../rules/almanac { Cause }
import ./swatch { Swatch }

const years_between_labels = 50

// These leave room for a dot or a label at each end.
const margin_years = 14

// These are in pixels. style.css keeps thirteen years wider than the largest dot.
const smallest_radius = 2.4
const largest_radius = 8.2
const most_cicadas = 100_000

// Widths go by the cube root, so that a small brood can be seen to dwindle.
fn radius_of(cicadas: Int) -> F64 {
  smallest_radius + (largest_radius - smallest_radius) * (F64(cicadas) / F64(most_cicadas)).cbrt()
}

pub view History(chronicle: Chronicle) {
  live first = chronicle.first_year - margin_years
  live last = chronicle.last_year + margin_years
  var frame: Element? = none

  // A finger gets no tooltips, so whatever it taps is told below the picture.
  var caption = "Point at a dot, or tap it, for its year and size."

  // If the years don't all fit, it opens with this one in view.
  task show_now {
    run while @frame is some(frame)

    await next_draw()
    now_x = F64(frame.scroll_width) * F64(chronicle.now - @first) / F64(@last - @first)
    frame.scroll_left = now_x - F64(frame.client_width) / 3.0
  }

  <div
    class="history"
    role="group"
    aria-label="The broods through the years"
    tabindex="0"
    on.mount={@frame = element}
    on.keydown={move_focus(event)}
  >
    <div style.--first="{@first}" style.--last="{@last}">
      <div class="heading">
        <div class="lane years">
          for step in @first.ceil_div(years_between_labels)
              ..=chronicle.last_year / years_between_labels {
            year = step * years_between_labels
            <span style.--year="{year}">"{year}"</span>
          }
        </div>
        <div class="lane"><strong style.--year="{chronicle.now}">"Now"</strong></div>
        for cause in Cause.all {
          upsets = chronicle.upsets.filter(upset => upset.cause == cause)
          if upsets.is_empty() { continue }
          <div class="lane upsets">
            for upset in upsets key upset.year {
              <Spot year={upset.year} tip="{cause.label} in {upset.year}" caption={edit @caption}>
                <Mark cause={cause}/>
              </Spot>
            }
          </div>
        }
      </div>
      for row in chronicle.rows key row.brood { <Lineage row={row} caption={edit @caption}/> }
      <div class="now" style.--year="{chronicle.now}"></div>
    </div>
  </div>
  <p class="legend">
    <span><Dot radius={4.5} is_past={true}/>"Came up"</span>
    <span><Dot radius={4.5} is_past={false}/>"To come if left alone"</span>
    <span><span class="cross"></span>"Dies out"</span>
    for cause in Cause.all { <span><Mark cause={cause}/>{cause.label}</span> }
    <span class="caption muted">{@caption}</span>
  </p>
}

view Lineage(row: Row, edit caption: Text) {
  color = swatch.color_of(row.brood)

  <div
    class="lane lineage"
    style.color="rgb({color.r.round()} {color.g.round()} {color.b.round()})"
  >
    <b><Swatch brood={row.brood}/>{row.brood.numeral()}</b>
    if row.dies_out is some(year) {
      <span
        class="cross"
        style.--year="{year}"
        role="img"
        aria-label="{row.brood.name()} dies out in {year}"
      ></span>
    }
    for dot in row.dots key dot.year {
      tip = "{row.brood.name()}: {dot.size.with_commas()} in {dot.year}"
      <Spot year={dot.year} tip={tip} caption={edit @caption}>
        <Dot radius={radius_of(dot.size)} is_past={dot.is_past}/>
      </Spot>
    }
  </div>
}

// Something at one year that can be pointed at.
view Spot(year: Int, tip: Str, edit caption: Text, children: view()) {
  <button
    class="plain spot"
    tabindex="-1"
    style.--year="{year}"
    aria-label={tip}
    data-tip={tip}
    on.click={@caption = tip}
  >
    children()
  </button>
}

// There may be hundreds of spots, so the picture is one Tab stop, and the arrows go through them.
fn move_focus(event: KeyEvent) {
  move = list_keys.move_for(event.key, :row) else return
  event.prevent_default()
  spots = Window.find(".spot", "")
  next = list_keys.item_after(move, spots.find_where(spot => spot.1), spots.size, :stop, _ => true)
  if next is some(at) { Window.focus_match(".spot", at) }
}

view Dot(radius: F64, is_past: Bool) {
  <svg class="dot" class.hollow={not is_past} viewBox="0 0 18 18" aria-hidden="true">
    <circle cx="9" cy="9" r={radius}/>
  </svg>
}

view Mark(cause: Cause) {
  <span class="mark mark-{cause.name}"></span>
}
