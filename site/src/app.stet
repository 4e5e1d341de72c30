// The page: it steps the world and draws it on each frame.
import browser
import gpu
import graphics
import widgets/dialog
import widgets/tooltips
import ./controls
import ./double_clicks
import ./keys
import ./painter { Painter }
import ./panels/dock { Dock }
import ./panels/masthead { Masthead }
import ./panels/ruler { Ruler }
import ./pointer
import ./readings
import ./world { World }

// A hidden tab gets no frames, so the gap between two is limited to this.
const longest_frame_seconds = 0.1

var screen: HTMLCanvasElement? = none
var has_gpu: Bool? = none
var gpus_lost = 0

// A browser may take its GPU away, as after a long sleep, and then have none for a while.
task find_gpu {
  loop {
    @has_gpu = await gpu.start()
    if @has_gpu == true {
      await gpu.lost()
      @has_gpu = none
      @gpus_lost += 1
    }

    await sleep(2s)
  }
}

task play {
  run while @screen is some(canvas)
  restart on controls.plantings

  var world = controls.new_world(Random.below(1_000_000))
  loop {
    if @has_gpu == true { await animate(edit world, canvas) }
    await sleep(20ms)
  }
}

// Returns if the GPU is lost. The world then waits, just as it was, for another.
fn animate(edit world: World, canvas: HTMLCanvasElement) {
  // A hidden tab can lose its GPU and find another between two frames, so has_gpu wouldn't tell.
  lost_before_painter = @gpus_lost
  var painter = Painter()
  var last_frame = await Window.next_frame()
  loop {
    now = await Window.next_frame()
    if @gpus_lost != lost_before_painter { return }

    controls.steer(edit world)
    world.step(min((now - last_frame) / 1000.0, longest_frame_seconds), controls.pace)
    readings.take_from(world)
    last_frame = now

    graphics.resize_to_display(canvas)
    controls.resize(F64(canvas.client_width), F64(canvas.client_height))
    painter.draw(world, canvas, controls.viewport.camera())
  }
}

view Page() {
  <main class="dark" on.pointerup={double_clicks.note(event)} on.keydown={keys.press(event)}>
    <canvas
      role="img"
      aria-label="A forest in cutaway, with a hundred thousand young cicadas among its roots."
      class.behind-panel={pointer.is_over_panel}
      on.mount={@screen = element}
      on.pointerdown={pointer.press(event)}
      on.mousedown={pointer.press_mouse(event)}
      on.pointermove={pointer.move(event)}
      on.pointerup={pointer.lift(event)}
      on.pointercancel={pointer.cancel(event)}
      on.wheel={pointer.turn_wheel(event)}
      on.pointerleave={pointer.leave()}
    ></canvas>
    if @has_gpu == false {
      <p class="alert">"This page needs WebGPU."</p>
    } else if readings.date is some(date) {
      <Ruler year={date.year}/>
      <Masthead date={date}/>
      <Dock year={date.year}/>
    }
    <dialog.ConfirmDialog/>
    <tooltips.Tooltips/>
  </main>
}
