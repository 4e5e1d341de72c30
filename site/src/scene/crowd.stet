// Draws very many quads. `draw_quads` makes each one an instance, and a GPU that's done in software
// takes a minute over a hundred thousand of those. This sends them as one long list of triangles.
import gpu
import graphics { RenderPass }
import shading { Quad, Rgba, Vec2, vec2 }

// `sprite` gives an item's quad and whatever `color` needs to know of it, or none to hide it.
// `color` is also given the pixel's place in the world.
pub inline fn draw<I: Plain, S: Plain>(
  edit pass: RenderPass,
  items: gpu.Buffer<I>,
  sprite: pure fn(I) -> (Quad, S)?,
  color: pure fn(Vec2, S) -> Rgba,
) {
  camera = pass.camera
  pass.draw(
    :triangles,
    items.size * 6,
    1,
    :alpha,
    (vertex, _) => {
      (quad, look) = try sprite(items.items()[vertex / 6])
      side = corner(vertex % 6)
      at = quad.center + quad.across * side.x + quad.down * side.y
      (camera.project(at), (at, look))
    },
    (_, blended, _) => color(blended.0, blended.1),
  )
}

// The corners of a quad's two triangles.
fn corner(number: Int) -> Vec2 {
  vec2(if number is 1 | 4 | 5 { 1 } else { -1 }, if number is 2 | 3 | 5 { 1 } else { -1 })
}
