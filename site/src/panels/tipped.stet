// A list item with a tooltip that follows its text. widgets/tooltips reads a text only as it opens,
// and closes at any key, so it's only for texts that never change.
import page
import widgets/floating

const resting_time = 300ms

pub view TippedItem(tip: Str, children: view(), ...li) {
  var id = page.uuid()
  var has_pointer = false
  var has_focus = false
  live is_open = @has_pointer or @has_focus

  action rest_pointer() {
    restart if running

    await sleep(resting_time)
    @has_pointer = true
  }

  task close_on_escape {
    run while @is_open

    await Window.wait_for_key("Escape")
    (@has_pointer, @has_focus) = (false, false)
  }

  <li
    id="tipped-{@id}"
    tabindex="0"
    aria-label={tip}
    on.pointerenter={if not event.touch { rest_pointer() }}
    on.pointerleave={
      rest_pointer.stop()
      @has_pointer = false
    }
    on.focus={@has_focus = page.exists(":focus-visible")}
    on.blur={@has_focus = false}
    ...
  >
    children()
    if @is_open {
      <floating.Panel
        id="tip-{@id}"
        anchor={:element("#tipped-{@id}")}
        placement={floating.Placement { side: :top, align: :center }}
        popup_class="tip"
      >
        <div role="tooltip">{tip}</div>
      </floating.Panel>
    }
  </li>
}
