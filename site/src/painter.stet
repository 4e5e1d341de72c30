// Draws a World, from far to near. All that's kept on the GPU is here, so that the world itself
// outlives a GPU that's lost.
import browser
import gpu
import graphics { Frame, RenderPass }
import shading { Camera2d, Quad, black, vec2 }
import ./scene/air { Air }
import ./scene/land
import ./scene/sky
import ./scene/soil
import ./scene/trees { Bough, Leaf, Row, Trunk }
import ./world { World }

data Trees { trunks: gpu.Buffer<Trunk>, boughs: gpu.Buffer<Bough>, leaves: gpu.Buffer<Leaf> }

pub type Painter { distant_trees: Trees, great_trees: Trees }

pub fn Painter.new() -> Painter {
  Painter {
    distant_trees: Trees.of(trees.distant_trees()),
    great_trees: Trees.of(trees.great_trees()),
  }
}

pub fn Painter.draw(self, world: World, canvas: HTMLCanvasElement, camera: Camera2d) {
  frame = Frame.new(canvas)
  air = world.air(camera.size.y / F32(frame.height))
  frame.render_to_screen(black, (edit pass) => {
    pass.camera = camera
    pass.fill(pixel => {
      at = pixel.position_2d()
      if at.y < land.ground_y(at.x) { sky.color_at(at, air) } else { soil.color_at(at, air) }
    })

    @distant_trees.draw(edit pass, air)
    @great_trees.draw(edit pass, air)
    draw_ground_cover(edit pass, air)
  })
}

fn Trees.of(row: Row) -> Trees {
  Trees {
    trunks: gpu.Buffer.of(row.trunks),
    boughs: gpu.Buffer.of(row.boughs),
    leaves: gpu.Buffer.of(row.leaves),
  }
}

fn Trees.draw(self, edit pass: RenderPass, air: Air) {
  pass.draw_quads(
    @boughs,
    :alpha,
    bough => bough.limb.quad(air.pixel),
    (pixel, bough) => bough.color_at(pixel.position_2d(), air),
  )
  pass.draw_quads(
    @trunks,
    :alpha,
    trunk => trunk.quad(),
    (pixel, trunk) => trunk.color_at(pixel.position_2d(), air),
  )
  pass.draw_quads(
    @leaves,
    :alpha,
    leaf => leaf.quad(air),
    (pixel, leaf) => leaf.color_at(pixel.uv, air),
  )
}

fn draw_ground_cover(edit pass: RenderPass, air: Air) {
  middle = pass.camera.top_left + pass.camera.size / 2
  strip = Quad.rectangle(vec2(middle.x, -0.5), vec2(pass.camera.size.x, 6), 0)
  pass.draw_quads(
    gpu.Buffer.of([strip]),
    :alpha,
    quad => quad,
    (pixel, _) => soil.cover_at(pixel.position_2d(), air),
  )
}
