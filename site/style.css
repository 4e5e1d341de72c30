@import "stet/look";
@palette { color: #f0a04b; gray: warm }

:root { --font-size: 14px; --font-heading: "Iowan Old Style", Palatino, Georgia, serif; }
html, body { margin: 0; height: 100%; overflow: hidden; background: #0e0c14; }
main { position: fixed; inset: 0; display: flex; flex-direction: column; }
canvas { position: fixed; inset: 0; width: 100%; height: 100%; touch-action: none; cursor: crosshair; }
canvas.behind-panel { cursor: default; }
main > .alert { position: fixed; margin: 1rem; }

/* The panels lie over the picture, and only their controls keep the pointer from it. No stroke begins on any part of one, so each part is no larger than it looks. */
.masthead, .dock { position: relative; color: #fbf1e0; pointer-events: none; user-select: none; }
.masthead p, .dock p { margin: 0; }
.masthead button, .dock button, .dock label { pointer-events: auto; }

.masthead {
  display: grid;
  grid-template-columns: 1fr auto 1fr;
  align-items: start;
  gap: 0 1rem;
  padding: 0.6rem 1.4rem 1.4rem;
  background: linear-gradient(#0a0f2299, transparent);
  text-shadow: 0 1px 6px #0a0f22aa;
}
.masthead hgroup { justify-self: start; }
.masthead h1 { margin: 0; font-size: 1.3rem; font-style: italic; font-weight: 400; color: inherit; }
.date { position: relative; font-family: var(--font-heading); }
.date strong { font-size: 2rem; font-weight: 400; line-height: 1.1; font-variant-numeric: lining-nums tabular-nums; }
.season { position: absolute; left: 100%; bottom: 0.15rem; margin-left: 0.5rem; font-size: 1.1rem; font-style: italic; }
.masthead .population { margin: 0; font-size: 0.9rem; font-variant-numeric: tabular-nums; color: #fbf1e0cc; }
.tools { display: flex; justify-self: end; gap: 0.3rem; text-shadow: none; }
.tools > div { position: static; }

/* The dock only has the height that the masthead leaves, and if that's too little the news gives way. */
.dock {
  min-height: 0;
  margin-top: auto;
  display: grid;
  grid-template-columns: auto 1fr auto;
  align-items: end;
  gap: 0.6rem 2rem;
  padding: 1.5rem 1.4rem 0.9rem;
  background: linear-gradient(transparent, #0b0910dd 45%);
}
.time { display: grid; gap: 0.5rem; }
.time .fold { display: none; }
.time .row { justify-content: space-between; }
.story { display: flex; flex-direction: column; place-self: center; min-height: 0; max-height: 100%; text-align: center; text-wrap: balance; }
.news { overflow: hidden; font: 1.1rem/1.3 var(--font-heading); }
.dock .hint { margin-top: 0.3rem; color: #d9b98a; }
.dock .counts { display: flex; flex-wrap: wrap; justify-content: center; gap: 0 1rem; margin-top: 0.3rem; }
.swatch { display: inline-block; width: 0.7em; height: 0.7em; margin-right: 0.4em; border-radius: 2px; }

.future { display: grid; width: 26rem; font-size: 0.8rem; }
.dock .prospects { margin-top: 0.3rem; font-size: 0.85rem; line-height: 1.25; text-align: center; }
.prospects span { display: inline-block; }
.prospects span + span { color: #d9b98a; }

/* The chart grows upward to make room for its numerals, so none has to be dropped. */
.forecast { --tallest: 4.2rem; container-type: inline-size; position: relative; margin: 0 0 1.2rem; }
.forecast ol {
  display: grid;
  grid-template-columns: repeat(18, minmax(0, 1fr));
  align-items: end;
  min-height: var(--tallest);
  margin: 0;
  padding: 0;
  border-bottom: 1px solid #fbf1e055;
}
.forecast li, .plinth { display: flex; flex-direction: column; justify-content: end; }
.forecast li { grid-row: 1; margin: 0 2px; pointer-events: auto; }
.tip { pointer-events: none; }
.plinth, .bar, .eaten, .appetite { height: calc(var(--height) * var(--tallest)); min-height: 2px; }

/* Broods that share a bar stand side by side, so that its shading crosses each, however small. */
.bar { position: relative; display: flex; }
.bar .swatch { width: 0; min-width: 30%; height: auto; margin: 0; border-radius: 1px; }
.eaten { position: absolute; inset: auto 0 0; background: repeating-linear-gradient(135deg, #0b0910b8 0 2px, #0b091040 2px 4px); }

/* forecast.stet counts on each column being at least 1.25em wide. */
.numerals {
  display: grid;
  justify-items: center;
  align-self: center;
  gap: 0.4em;
  margin-bottom: 0.15em;
  font: min(0.7rem, 100cqw / 18 / 1.25)/1 var(--font-heading);
  text-shadow: 0 0 4px #0b0910, 0 0 2px #0b0910;
}
.numerals .turned { writing-mode: vertical-rl; rotate: 180deg; }
.appetite { position: absolute; inset: auto 0 0; border-top: 1px dashed #fbf1e0aa; }
.forecast figcaption { position: absolute; inset: 100% 0 auto; display: flex; justify-content: space-between; margin: 0.2rem 0 0; color: #cdbfa8; font-size: inherit; }
.forecast .key::before { content: ""; display: inline-block; width: 1.3rem; margin: 0 0.4rem 0.25em 0; border-top: 1px dashed; }

.ruler > * {
  position: fixed;
  translate: -100% -50%;
  padding: 0 0.35em;
  border-radius: 3px 8px 8px 3px;
  font: 1em/1.3 var(--font-heading);
  color: #fbf1e0;
  background: #1c1420aa;
  pointer-events: none;
}
.ruler .across { translate: 0 -50%; border-radius: 8px 3px 3px 8px; }
.ruler strong { color: #1c1420; background: #fbf1e0; }

/* The years and the numerals stay in view as the almanac's picture scrolls. history.stet counts on a year being at least 1.4px wide. */
.history, .legend { --paper: #14111b; --ink: #fbf1e0; }
.history { --numerals: 4.5rem; max-height: max(55vh, 12rem); overflow: auto; scroll-padding: 5rem 0 0 var(--numerals); isolation: isolate; border-radius: var(--radius); color: var(--ink); background: var(--paper); font: 0.85rem/1.2 var(--font-heading); }
.history > div { position: relative; min-width: calc(var(--numerals) + (var(--last) - var(--first)) * 1.4px); padding-bottom: 0.3rem; }
.history .heading { position: sticky; top: 0; z-index: 3; padding-block: 0.4rem 0.2rem; background: var(--paper); }
.lane { position: relative; height: 16px; }
.lane.upsets { height: 12px; }
.lane > :not(b), .history .now {
  position: absolute;
  top: 50%;
  left: calc(var(--numerals) + (100% - var(--numerals)) * (var(--year) - var(--first)) / (var(--last) - var(--first)));
  translate: -50% -50%;
}
.lane > strong { padding: 0 0.35em; border-radius: 3px; color: var(--paper); background: var(--ink); }
.history .now { top: 0; height: 100%; translate: -50% 0; border-left: 1px solid #fbf1e088; pointer-events: none; }
.lineage { height: 22px; background: linear-gradient(#fbf1e01c 0 0) center / 100% 1px no-repeat; }
.lineage b { position: sticky; left: 0; z-index: 2; display: flex; align-items: center; box-sizing: border-box; width: var(--numerals); height: 100%; padding-left: 0.4rem; font-weight: 400; color: var(--ink); background: var(--paper); }
.lineage .swatch { flex: none; }
.spot { z-index: 1; display: grid; place-items: center; height: 100%; min-height: 0; min-width: 0; padding: 0; color: inherit; }
.dot { width: 18px; height: 18px; fill: currentColor; stroke: currentColor; stroke-width: 1.4; }
.dot.hollow { fill: var(--paper); }
.cross { width: 20px; height: 20px; rotate: 45deg; background: linear-gradient(var(--ink) 0 0) center / 100% 2px no-repeat, linear-gradient(var(--ink) 0 0) center / 2px 100% no-repeat; }
.mark { width: 10px; height: 10px; }
.mark-brush { background: #ffc861; clip-path: polygon(0 0, 100% 0, 50% 100%); }
.mark-freak_thaw { background: #ff8fb3; clip-path: polygon(50% 0, 100% 50%, 50% 100%, 0 50%); }
.mark-cold_summer { background: #9ccfff; clip-path: inset(1px); }
.legend { display: flex; flex-wrap: wrap; gap: 0.1rem 1rem; font-size: 0.85rem; }
.legend > span { display: flex; align-items: center; gap: 0.4em; }
.legend .cross { width: 14px; height: 14px; }
.legend .caption { flex-basis: 100%; }

dialog.almanac { width: 48rem; max-width: calc(100vw - 1.5rem); }
dialog.help { width: 38rem; max-width: calc(100vw - 1.5rem); }

/* The table's columns share whatever width there is, so none has to be scrolled to. */
.almanac table { width: 100%; min-width: 0; }

@media (max-width: 640px) {
  dialog.almanac { padding-inline: 0.75rem; }
  .almanac :is(th, td) { padding-inline: 0.2rem; font-size: 0.8rem; }
  .almanac th:nth-child(2) { width: 21%; }
  .almanac th:nth-child(3) { width: 26%; }
  .almanac th button { flex-direction: column; align-items: end; gap: 0; margin: 0; padding: 0; }
}

/* In a narrow window the story gets a row of its own, and the tools lose their words. */
@media (max-width: 1100px) {
  .dock { grid-template-columns: auto minmax(0, 26rem); justify-content: space-between; }
  .story { grid-row: 1; grid-column: 1 / -1; text-shadow: 0 0 6px #0b0910, 0 0 3px #0b0910; }
  .future { width: auto; }
  .tools > button span { position: absolute; clip-path: inset(50%); white-space: nowrap; width: 1px; overflow: hidden; }
}

@media (max-width: 640px) {
  .masthead { padding-inline: 0.9rem; }
  .masthead h1 { font-size: 1.1rem; }
  .tools > div { display: none; }
  .dock { grid-template-columns: 100%; gap: 0; padding: 0.6rem 0.9rem; background: linear-gradient(transparent, #0b0910dd 1.5rem); }
  .time { grid-row: 3; grid-template-columns: 1fr auto; gap: 0.3rem 0; margin-top: 0.4rem; }
  .time .row { --gap: 0.3rem; grid-column: 1 / -1; }
  .time .row button { padding-inline: 0.4rem; }
  .time .segmented { display: flex; }
  .time .segmented button { flex: 1; padding-inline: 0.4rem; }
  .story, .time :is(button, label) { font-size: 0.85rem; }
  .news { font-size: 0.95rem; }
  .dock .hint { line-height: 1.25; }
  .future { margin-top: 0.4rem; }
  .forecast { --tallest: 2.8rem; }
}

@media (max-width: 567px) {
  .masthead { grid-template-columns: 1fr auto; }
  .date { grid-row: 2; justify-self: start; }
}

/* In a short window, the controls, the story and the chart share a row. */
@media (min-width: 821px) and (max-height: 520px), (min-width: 821px) and (max-width: 1100px) and (max-height: 600px) {
  .dock { grid-template-columns: auto 1fr 15rem; gap: 1rem; padding-block: 0.8rem 0.4rem; }
  .story { grid-column: 2; font-size: 0.85rem; }
  .news { font-size: 0.95rem; }
  .time, .story, .future { grid-row: 1; }
  .future { width: auto; }
  .dock .prospects { font-size: inherit; }
  .forecast { --tallest: 3rem; }
}

/* If it's narrow too, or shorter still, the controls are all in one line, under the story and the chart. */
@media (min-width: 568px) and (max-width: 820px) and (max-height: 600px), (min-width: 568px) and (max-height: 389px) {
  .masthead { padding-block: 0.4rem; }
  .dock { grid-template-columns: minmax(0, 1fr) auto; gap: 0.3rem 0; padding: 0.4rem 0.6rem 0.3rem; background: linear-gradient(transparent, #0b0910dd 1.5rem); }
  .time { grid-area: 2 / 1 / auto / -1; display: flex; justify-self: center; align-items: center; gap: 0; margin: 0; }
  .time .row { --gap: 0.3rem; flex-wrap: nowrap; margin-left: 0.3rem; }
  .time :is(.segmented, .row) button { padding-inline: 0.4rem; }
  .story, .time :is(button, label) { font-size: 0.8rem; }
  .story { grid-column: 1; }
  .news { font-size: 0.9rem; }
  .dock :is(.hint, .counts) { margin-top: 0.1rem; line-height: 1.25; }
  .future { grid-row: 1; width: min(45vw, 26rem); margin: 0 0 0 1rem; }
  .forecast { --tallest: 2.8rem; }
}

/* Where the chart and its line would cover the roots, they fold away behind a button. */
@media (max-height: 389px), (max-width: 820px) and (max-height: 479px), (max-width: 640px) and (max-height: 819px) {
  .time .fold { display: inline-flex; align-self: center; margin-left: 0.3rem; }
  .fold[aria-expanded=true] { color: #1c1420; background: #fbf1e0; }
  .future.folded { display: none; }
}

/* Where its words would crowd the news or the chart, "Take back" is just its arrow. */
@media (max-width: 385px), (min-width: 641px) and (max-width: 1000px), (min-width: 568px) and (max-width: 640px) and (max-height: 600px) {
  .time button span { position: absolute; clip-path: inset(50%); white-space: nowrap; width: 1px; overflow: hidden; }
}
