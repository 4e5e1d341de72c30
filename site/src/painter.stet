// Draws a World, from far to near. All that's kept on the GPU is here, so that the world itself
// outlives a GPU that's lost.
import browser
import gpu
import graphics { Frame }
import shading { Camera2d, Quad, black, vec2 }
import ./scene/land
import ./scene/sky
import ./scene/soil
import ./world { World }

pub fn draw(world: World, canvas: HTMLCanvasElement, camera: Camera2d) {
  frame = Frame.new(canvas)
  air = world.air(camera.size.y / F32(frame.height))
  middle = camera.top_left + camera.size / 2
  surface = Quad.rectangle(vec2(middle.x, -0.5), vec2(camera.size.x, 6), 0)
  frame.render_to_screen(black, (edit pass) => {
    pass.camera = camera
    pass.fill(pixel => {
      at = pixel.position_2d()
      if at.y < land.ground_y(at.x) { sky.color_at(at, air) } else { soil.color_at(at, air) }
    })

    pass.draw_quads(
      gpu.Buffer.of([surface]),
      :alpha,
      quad => quad,
      (pixel, _) => soil.cover_at(pixel.position_2d(), air),
    )
  })
}
