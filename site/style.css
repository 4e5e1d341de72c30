@import "stet/look";
@palette { color: #f0a04b; gray: warm }

:root { --font-size: 14px; --font-heading: "Iowan Old Style", Palatino, Georgia, serif; }
html, body { margin: 0; height: 100%; overflow: hidden; background: #0e0c14; }
main { position: fixed; inset: 0; display: flex; flex-direction: column; }
canvas { position: fixed; inset: 0; width: 100%; height: 100%; touch-action: none; cursor: crosshair; }
canvas.behind-panel { cursor: default; }
main > .alert { position: fixed; margin: 1rem; }

/* The panels lie over the picture, and only their controls keep the pointer from it. No stroke begins on any part of one, so each part is no larger than it looks. */
.masthead, .dock { position: relative; color: #fbf1e0; pointer-events: none; user-select: none; }
.masthead p, .dock p { margin: 0; }
.masthead button, .dock button, .dock label { pointer-events: auto; }

.masthead {
  display: grid;
  grid-template-columns: 1fr auto 1fr;
  align-items: start;
  gap: 0 1rem;
  padding: 0.6rem 1.4rem 1.4rem;
  background: linear-gradient(#0a0f2299, transparent);
  text-shadow: 0 1px 6px #0a0f22aa;
}
.masthead hgroup { justify-self: start; }
.masthead h1 { margin: 0; font-size: 1.3rem; font-style: italic; font-weight: 400; color: inherit; }
.date { position: relative; font-family: var(--font-heading); }
.date strong { font-size: 2rem; font-weight: 400; line-height: 1.1; font-variant-numeric: lining-nums tabular-nums; }
.season { position: absolute; left: 100%; bottom: 0.15rem; margin-left: 0.5rem; font-size: 1.1rem; font-style: italic; }
.masthead .population { margin: 0; font-size: 0.9rem; font-variant-numeric: tabular-nums; color: #fbf1e0cc; }
.tools { display: flex; justify-self: end; gap: 0.3rem; text-shadow: none; }
.tools > div { position: static; }

/* The dock only has the height that the masthead leaves, and if that's too little the news gives way. Its layouts are at the end of this file. */
.dock {
  min-height: 0;
  margin-top: auto;
  display: grid;
  align-items: end;
  background: linear-gradient(transparent, #0b0910dd 45%);
}
.time { display: grid; gap: 0.5rem; }
.time .fold { display: none; }
.time .row { justify-content: space-between; }
.story { display: flex; flex-direction: column; place-self: center; min-height: 0; max-height: 100%; text-align: center; text-wrap: balance; }
.news { overflow: hidden; font: 1.1rem/1.3 var(--font-heading); }
.dock .hint { margin-top: 0.3rem; color: #d9b98a; }
.dock .counts { display: flex; flex-wrap: wrap; justify-content: center; gap: 0 1rem; margin-top: 0.3rem; }
.swatch { display: inline-block; width: 0.7em; height: 0.7em; margin-right: 0.4em; border-radius: 2px; }

.future { display: grid; font-size: 0.8rem; }
.dock .prospects { margin-top: 0.3rem; font-size: 0.85rem; line-height: 1.25; text-align: center; }
.prospects span { display: inline-block; }
.prospects span + span { color: #d9b98a; }

/* The chart grows upward to make room for its numerals, so none has to be dropped. */
.forecast { --tallest: 4.2rem; container-type: inline-size; position: relative; margin: 0 0 1.2rem; }
.forecast ol {
  display: grid;
  grid-template-columns: repeat(18, minmax(0, 1fr));
  align-items: end;
  min-height: var(--tallest);
  margin: 0;
  padding: 0;
  border-bottom: 1px solid #fbf1e055;
}
.forecast li, .plinth { display: flex; flex-direction: column; justify-content: end; }
.forecast li { grid-row: 1; margin: 0 2px; pointer-events: auto; }
.tip { pointer-events: none; }
.plinth, .bar, .eaten, .appetite { height: calc(var(--height) * var(--tallest)); min-height: 2px; }

/* Broods that share a bar stand side by side, so that its shading crosses each, however small. */
.bar { position: relative; display: flex; }
.bar .swatch { width: 0; min-width: 30%; height: auto; margin: 0; border-radius: 1px; }
.eaten { position: absolute; inset: auto 0 0; background: repeating-linear-gradient(135deg, #0b0910b8 0 2px, #0b091040 2px 4px); }

/* forecast.stet counts on each column being at least 1.25em wide. */
.numerals {
  display: grid;
  justify-items: center;
  align-self: center;
  gap: 0.4em;
  margin-bottom: 0.15em;
  font: min(0.7rem, 100cqw / 18 / 1.25)/1 var(--font-heading);
  text-shadow: 0 0 4px #0b0910, 0 0 2px #0b0910;
}
.numerals .turned { writing-mode: vertical-rl; rotate: 180deg; }
.appetite { position: absolute; inset: auto 0 0; border-top: 1px dashed #fbf1e0aa; }
.forecast figcaption { position: absolute; inset: 100% 0 auto; display: flex; justify-content: space-between; margin: 0.2rem 0 0; color: #cdbfa8; font-size: inherit; }
.forecast .key::before { content: ""; display: inline-block; width: 1.3rem; margin: 0 0.4rem 0.25em 0; border-top: 1px dashed; }

.ruler > * {
  position: fixed;
  translate: -100% -50%;
  padding: 0 0.35em;
  border-radius: 3px 8px 8px 3px;
  font: 1em/1.3 var(--font-heading);
  color: #fbf1e0;
  background: #1c1420aa;
  pointer-events: none;
}
.ruler .across { translate: 0 -50%; border-radius: 8px 3px 3px 8px; }
.ruler strong { color: #1c1420; background: #fbf1e0; }

/* The years and the numerals stay in view as the almanac's picture scrolls. history.stet counts on a year being at least 1.4px wide. */
.history, .legend { --paper: #14111b; --ink: #fbf1e0; }
.history { --numerals: 4.5rem; max-height: max(55vh, 12rem); overflow: auto; scroll-padding: 5rem 0 0 var(--numerals); isolation: isolate; border-radius: var(--radius); color: var(--ink); background: var(--paper); font: 0.85rem/1.2 var(--font-heading); }
.history > div { position: relative; min-width: calc(var(--numerals) + (var(--last) - var(--first)) * 1.4px); padding-bottom: 0.3rem; }
.history .heading { position: sticky; top: 0; z-index: 3; padding-block: 0.4rem 0.2rem; background: var(--paper); }
.lane { position: relative; height: 16px; }
.lane.upsets { height: 12px; }
.lane > :not(b), .history .now {
  position: absolute;
  top: 50%;
  left: calc(var(--numerals) + (100% - var(--numerals)) * (var(--year) - var(--first)) / (var(--last) - var(--first)));
  translate: -50% -50%;
}
.lane > strong { padding: 0 0.35em; border-radius: 3px; color: var(--paper); background: var(--ink); }
.history .now { top: 0; height: 100%; translate: -50% 0; border-left: 1px solid #fbf1e088; pointer-events: none; }
.lineage { height: 22px; background: linear-gradient(#fbf1e01c 0 0) center / 100% 1px no-repeat; }
.lineage b { position: sticky; left: 0; z-index: 2; display: flex; align-items: center; box-sizing: border-box; width: var(--numerals); height: 100%; padding-left: 0.4rem; font-weight: 400; color: var(--ink); background: var(--paper); }
.lineage .swatch { flex: none; }
.spot { z-index: 1; display: grid; place-items: center; height: 100%; min-height: 0; min-width: 0; padding: 0; color: inherit; }
.dot { width: 18px; height: 18px; fill: currentColor; stroke: currentColor; stroke-width: 1.4; }
.dot.hollow { fill: var(--paper); }
.cross { width: 20px; height: 20px; rotate: 45deg; background: linear-gradient(var(--ink) 0 0) center / 100% 2px no-repeat, linear-gradient(var(--ink) 0 0) center / 2px 100% no-repeat; }
.mark { width: 10px; height: 10px; }
.mark-brush { background: #ffc861; clip-path: polygon(0 0, 100% 0, 50% 100%); }
.mark-freak_thaw { background: #ff8fb3; clip-path: polygon(50% 0, 100% 50%, 50% 100%, 0 50%); }
.mark-cold_summer { background: #9ccfff; clip-path: inset(1px); }
.legend { display: flex; flex-wrap: wrap; gap: 0.1rem 1rem; font-size: 0.85rem; }
.legend > span { display: flex; align-items: center; gap: 0.4em; }
.legend .cross { width: 14px; height: 14px; }
.legend .caption { flex-basis: 100%; }

dialog.almanac { width: 48rem; max-width: calc(100vw - 1.5rem); }
dialog.help { width: 38rem; max-width: calc(100vw - 1.5rem); }

/* The table's columns share whatever width there is, so none has to be scrolled to. */
.almanac table { width: 100%; min-width: 0; }

/*
  THE DOCK'S LAYOUTS

  The dock has three parts: the controls (.time), the news (.story) and the chart (.future). Each
  window gets exactly one of five layouts, and none of them builds on another. The aim is to leave
  the trunks and a band of roots clear, which layout.tests checks on both sides of every size here.

                          width: to 567   568-640    641-820    821-1100   from 1101
    height: from 601             upright  upright    two rows   two rows   wide
            521-600              upright  sideways   sideways   short      wide
            390-520              upright  sideways   sideways   short      short
            to 389               upright  sideways   sideways   sideways   sideways

  568 is the smallest phone on its side, and has room for all the controls in one line. Past 640
  the controls fit beside the chart, from 821 the news fits between them if the chart is narrowed,
  and past 1100 it fits beside a full chart. Each height is about where the layout above it would
  begin to cover the roots.
*/

/* Wide: the controls, the news and the chart share a row. */
@media (width > 1100px) and (height > 520px) {
  .dock { grid-template-columns: auto 1fr auto; gap: 0.6rem 2rem; padding: 1.5rem 1.4rem 0.9rem; }
  .future { width: 26rem; }
}

/* Two rows: the news is above the controls and the chart. The second case is only for a zoomed browser, whose width can fall between two whole pixels. */
@media (640px < width <= 1100px) and (height > 600px), (820px < width < 821px) and (389px < height <= 600px) {
  .dock { grid-template-columns: auto minmax(0, 26rem); justify-content: space-between; gap: 0.6rem 2rem; padding: 1.5rem 1.4rem 0.9rem; }
  .story { grid-row: 1; grid-column: 1 / -1; }
}

/* Short: one row, as in a wide window, but with smaller words and a smaller chart. */
@media (821px <= width <= 1100px) and (389px < height <= 600px), (width > 1100px) and (389px < height <= 520px) {
  .dock { grid-template-columns: auto 1fr 15rem; gap: 1rem; padding: 0.8rem 1.4rem 0.4rem; }
  .story { font-size: 0.85rem; }
  .news { font-size: 0.95rem; }
  .dock .prospects { font-size: inherit; }
  .forecast { --tallest: 3rem; }
}

/* Sideways, as on a phone on its side: the controls are all in one line, under the news and the chart. */
@media (568px <= width <= 820px) and (height <= 600px), (width > 820px) and (height <= 389px) {
  .masthead { padding-block: 0.4rem; }
  .dock { grid-template-columns: minmax(0, 1fr) auto; gap: 0.3rem 0; padding: 0.4rem 0.6rem 0.3rem; background: linear-gradient(transparent, #0b0910dd 1.5rem); }
  .time { grid-area: 2 / 1 / auto / -1; display: flex; justify-self: center; align-items: center; gap: 0; }
  .time .row { --gap: 0.3rem; flex-wrap: nowrap; margin-left: 0.3rem; }
  .time :is(.segmented, .row) button { padding-inline: 0.4rem; }
  .story, .time :is(button, label) { font-size: 0.8rem; }
  .story { grid-row: 1; grid-column: 1; }
  .news { font-size: 0.9rem; }
  .dock :is(.hint, .counts) { margin-top: 0.1rem; line-height: 1.25; }
  .future { grid-row: 1; width: min(45vw, 26rem); margin-left: 1rem; }
  .forecast { --tallest: 2.8rem; }

  /* At a short window's widths, the outlook's line is the size that it is there. */
  @media (width >= 821px) {
    .dock .prospects { font-size: inherit; }
  }
}

/* Upright, as on a phone: the news, the chart and the controls are one above another. */
@media (width < 568px), (width <= 640px) and (height > 600px) {
  .dock { grid-template-columns: 100%; padding: 0.6rem 0.9rem; background: linear-gradient(transparent, #0b0910dd 1.5rem); }
  .time { grid-row: 3; grid-template-columns: 1fr auto; gap: 0.3rem 0; margin-top: 0.4rem; }
  .time .row { --gap: 0.3rem; grid-column: 1 / -1; }
  .time :is(.segmented, .row) button { padding-inline: 0.4rem; }
  .story, .time :is(button, label) { font-size: 0.85rem; }
  .news { font-size: 0.95rem; }
  .dock .hint { line-height: 1.25; }
  .future { margin-top: 0.4rem; }
  .forecast { --tallest: 2.8rem; }
}

/*
  WHAT GIVES WAY IN A SMALL WINDOW

  These apply on top of any layout, and set nothing that a layout sets.
*/

/* The chart and its line fold away behind a button, in the windows where they would cover the roots. The narrower the window, the taller its dock, so the more height it needs. */
@media (height <= 389px), (width <= 820px) and (height <= 479px), (width <= 640px) and (height <= 819px) {
  .time .fold { display: inline-flex; align-self: center; margin-left: 0.3rem; }
  .fold[aria-expanded=true] { color: #1c1420; background: #fbf1e0; }
  .future.folded { display: none; }
}

/* The news may stand above the dock's dimming, so it gets a shadow. */
@media (width <= 1100px) {
  .story { text-shadow: 0 0 6px #0b0910, 0 0 3px #0b0910; }
}

/* At a phone's widths, a pinch does the zoom buttons' job, the speeds share their row evenly, and the almanac is squeezed to keep its five columns. */
@media (width <= 640px) {
  .masthead { padding-inline: 0.9rem; }
  .masthead h1 { font-size: 1.1rem; }
  .tools > div { display: none; }
  .time .segmented { display: flex; }
  .time .segmented button { flex: 1; }
  dialog.almanac { padding-inline: 0.75rem; }
  .almanac :is(th, td) { padding-inline: 0.2rem; font-size: 0.8rem; }
  .almanac th:nth-child(2) { width: 21%; }
  .almanac th:nth-child(3) { width: 26%; }
  .almanac th button { flex-direction: column; align-items: end; gap: 0; margin: 0; padding: 0; }
}

/* The date has no room between the title and the tools, so it goes under the title. */
@media (width <= 567px) {
  .masthead { grid-template-columns: 1fr auto; }
  .date { grid-row: 2; justify-self: start; }
}

/* The tools and "Take back" show just their icons, unless one of the two queries below finds room for their words. The words are clipped to nothing, and not removed, so that a screen reader still has them as the buttons' names. */
.tools > button span, .time button span { position: absolute; clip-path: inset(50%); white-space: nowrap; width: 1px; overflow: hidden; }

@media (width > 1100px) {
  .tools > button span { all: revert-layer; }
}

/* "Take back" has no room where its words would wrap its row (to 385), crowd the news or the chart beside it (641-1000), or overfill the narrowest line of controls (568-640, sideways). */
@media not ((width <= 385px) or (641px <= width <= 1000px) or ((568px <= width <= 640px) and (height <= 600px))) {
  .time button span { all: revert-layer; }
}
