// How the forest works, and what can be done to it.
import widgets/dialog
import widgets/shortcuts
import ../controls
import ../keys

pub view Help(on.close) {
  action ask_to_start_over() {
    skip if running

    is_agreed = await dialog.confirm(
      "Start a new forest? This one will be lost.",
      accept: "Start over",
      decline: "Keep this one",
      is_destructive: true,
    )
    if not is_agreed { return }
    controls.replant()
    await on.close()
  }

  <dialog.Dialog aria-label="How it works" class="help" on.close={on.close()}>
    <h2 tabindex="-1" autofocus>"How it works"</h2>
    <p>
      "Every speck among the roots is one young cicada. It counts the pulses of sap in its own root, "
      "and comes up when it has reached 17 (or 13) and the soil is warm. Those that will come up in "
      "the same summer are a brood, and share a color."
    </p>
    <p>
      "Drag across the trees, and they wake in midwinter. Their cicadas count one pulse too many, and "
      "come up a year early. The birds usually finish off one grove's worth, but three or four groves "
      "can found a brood that lasts. Thaw the others later, and the broods join again. If fewer than "
      "500 of a brood come up in a summer, the birds eat every one, and it lays no eggs."
    </p>
    <p>
      "The line under the chart is the outlook: what the next 300 years will bring if there are no "
      "more thaws or cold summers. A bar's shaded part is what the birds will eat, and pointing at it "
      "tells whether its brood lasts. The almanac draws it all, with hollow dots for the summers to "
      "come and a cross where a brood dies out."
    </p>
    <p>
      "“Take back” returns to the new year of the latest winter that you brushed in, and pauses, so "
      "you can try another stroke. Everything since then is lost, even centuries, and there's no "
      "redo. Each press goes back one more such winter, up to ten."
    </p>
    <p>
      "Each trunk is a calendar, a century tall, of the skins that were shed on it. Scroll or pinch "
      "to look closely, and drag the soil to move about. The + and - keys zoom too, the arrows "
      "move, and 0 shows it all."
    </p>
    <p>"A forest isn't saved, so reloading the page starts a new one."</p>
    <shortcuts.Sheet commands={keys.commands}/>
    <footer>
      <button on.click={ask_to_start_over()}>"Start a new forest"</button>
      <button class="primary" on.click={on.close()}>"Close"</button>
    </footer>
  </dialog.Dialog>
}
