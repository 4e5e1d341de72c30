// Draws a World, from far to near. All that's kept on the GPU is here, so that the world itself
// outlives a GPU that's lost.
import browser
import gpu
import graphics { Frame, RenderPass }
import shading { Camera2d, Quad, black, vec2 }
import ./rules/almanac { Emergence }
import ./scene/air { Air }
import ./scene/birds { Bird }
import ./scene/calendar { Skin }
import ./scene/crowd
import ./scene/land
import ./scene/leaves { Leaf }
import ./scene/nymphs { Burrow }
import ./scene/roots { Rootlet }
import ./scene/sky
import ./scene/snow { Flake }
import ./scene/soil
import ./scene/swarm { Flyer, Show, Swarm }
import ./scene/trees { Bough, Row, Trunk }
import ./world { World }

data Trees { trunks: gpu.Buffer<Trunk>, boughs: gpu.Buffer<Bough>, leaves: gpu.Buffer<Leaf> }

// `edition`, `take_backs` and `latest_emergence` are the world's as of the last frame.
pub type Painter {
  distant_trees: Trees,
  great_trees: Trees,
  rootlets: gpu.Buffer<Rootlet>,
  burrows: gpu.Buffer<Burrow>,
  flakes: gpu.Buffer<Flake>,
  skins: gpu.Buffer<Skin>,
  flyers_by_year: Map<Int, gpu.Buffer<Flyer>> = Map(),
  edition: Int? = none,
  take_backs: Int = 0,
  latest_emergence: Emergence? = none,
}

pub fn Painter.new() -> Painter {
  Painter {
    distant_trees: Trees.of(trees.distant_trees()),
    great_trees: Trees.of(trees.great_trees()),
    rootlets: gpu.Buffer.of(roots.all()),
    burrows: nymphs.dig_burrows(),
    flakes: gpu.Buffer.of(snow.flakes()),
    skins: gpu.Buffer.of(List<Skin>()),
  }
}

pub fn Painter.draw(edit self, world: World, canvas: HTMLCanvasElement, camera: Camera2d) {
  @catch_up(world)
  frame = Frame.new(canvas)
  air = world.air(camera.size.y / F32(frame.height))
  frame.render_to_screen(black, (edit pass) => {
    pass.camera = camera
    draw_backdrop(edit pass, air)
    @distant_trees.draw(edit pass, air)
    @draw_underground(edit pass, air)
    @great_trees.draw(edit pass, air)
    @draw_skins(edit pass, air)
    @draw_flakes(edit pass, air)
    draw_ground_cover(edit pass, air)
    for swarm in world.swarms { @draw_swarm(edit pass, swarm, air) }
    draw_birds(edit pass, world.birds, air)
  })
}

// Copies to the GPU whatever has changed since the last frame.
fn Painter.catch_up(edit self, world: World) {
  // A year that's lived again may turn out differently.
  if @take_backs != world.take_backs {
    @flyers_by_year.clear()
    (@take_backs, @latest_emergence) = (world.take_backs, none)
  }

  @flyers_by_year.retain((year, _) => world.swarms.any(swarm => swarm.year == year))
  for swarm in world.swarms {
    if not @flyers_by_year.has(swarm.year) {
      @flyers_by_year[swarm.year] = gpu.Buffer.of(swarm.flyers)
    }
  }

  (forest, almanac) = (world.timeline.forest, world.timeline.almanac)
  if @edition != world.edition { nymphs.move_in(edit @burrows, forest) }
  if @latest_emergence != almanac.last() {
    @skins = gpu.Buffer.of(calendar.skins(almanac, forest.year))
  }

  (@edition, @latest_emergence) = (world.edition, almanac.last())
}

fn Painter.draw_swarm(self, edit pass: RenderPass, swarm: Swarm, air: Air) {
  flyers = @flyers_by_year.get(swarm.year) else panic("a swarm wasn't copied to the GPU")
  show = Show { progress: swarm.progress, stripe_y: calendar.year_y(swarm.year) }
  crowd.draw(
    edit pass,
    flyers,
    flyer => flyer.sprite(@burrows.items()[flyer.burrow], show, air),
    (at, adult) => adult.color_at(at, air.pixel),
  )
}

fn Painter.draw_underground(self, edit pass: RenderPass, air: Air) {
  crowd.draw(
    edit pass,
    @burrows,
    burrow => burrow.sprite(air),
    (at, nymph) => nymph.color_at(at, air.pixel),
  )
  crowd.draw(
    edit pass,
    @rootlets,
    rootlet => (rootlet.limb.quad(air.pixel), rootlet),
    (at, rootlet) => rootlet.rim_at(at, air),
  )
  crowd.draw(
    edit pass,
    @rootlets,
    rootlet => (rootlet.limb.quad(air.pixel), rootlet),
    (at, rootlet) => rootlet.core_at(at, air),
  )
}

fn Painter.draw_skins(self, edit pass: RenderPass, air: Air) {
  crowd.draw(
    edit pass,
    @skins,
    skin => skin.sprite(air),
    (at, skin) => skin.color_at(at, air.pixel),
  )
}

fn Painter.draw_flakes(self, edit pass: RenderPass, air: Air) {
  crowd.draw(edit pass, @flakes, flake => flake.sprite(air), (at, flake) => flake.color_at(at, air))
}

fn Trees.of(row: Row) -> Trees {
  Trees {
    trunks: gpu.Buffer.of(row.trunks),
    boughs: gpu.Buffer.of(row.boughs),
    leaves: gpu.Buffer.of(row.leaves),
  }
}

fn Trees.draw(self, edit pass: RenderPass, air: Air) {
  crowd.draw(
    edit pass,
    @boughs,
    bough => (bough.limb.quad(air.pixel), bough),
    (at, bough) => bough.color_at(at, air),
  )
  crowd.draw(
    edit pass,
    @trunks,
    trunk => (trunk.quad(), trunk),
    (at, trunk) => trunk.color_at(at, air),
  )
  crowd.draw(edit pass, @leaves, leaf => leaf.sprite(air), (at, leaf) => leaf.color_at(at, air))
}

fn draw_backdrop(edit pass: RenderPass, air: Air) {
  pass.fill(pixel => {
    at = pixel.position_2d()
    if at.y < land.ground_y(at.x) { sky.color_at(at, air) } else { soil.color_at(at, air) }
  })
}

fn draw_birds(edit pass: RenderPass, birds: [Bird], air: Air) {
  crowd.draw(
    edit pass,
    gpu.Buffer.of(birds),
    bird => bird.sprite(),
    (at, bird) => bird.color_at(at, air),
  )
}

fn draw_ground_cover(edit pass: RenderPass, air: Air) {
  middle = pass.camera.top_left + pass.camera.size / 2
  strip = Quad.rectangle(vec2(middle.x, -0.5), vec2(pass.camera.size.x, 6), 0)
  pass.draw_quads(
    gpu.Buffer.of([strip]),
    :alpha,
    quad => quad,
    (pixel, _) => soil.cover_at(pixel.position_2d(), air),
  )
}
