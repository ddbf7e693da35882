// Draws the world: first what lies on the water, then the ground, and then the birds and the rain.
// It draws the album's leaves too.
import browser
import gpu { Buffer }
import graphics { Extent, Frame, RenderPass, Texture }
import shading { Camera2d, Vec2, random, transparent, white }
import ./crust
import ./leaf { Leaf }
import ./pane { Pane, Surface }
import ./plumage
import ./ripples { Ripple, streak_color }
import ./salt { Spot }
import ./sky { Sky }
import ./stroke { Stroke }
import ./world { World }

// What every pass of one frame needs. `blur` is the width of a pixel.
data Scene { view: Camera2d, blur: F32, sky: Sky }

pub fn draw(canvas: HTMLCanvasElement, world: World, view: Camera2d, grain: Texture) {
  var frame = Frame.new(canvas)
  (width, height) = (frame.width, frame.height)
  scene = Scene { view, blur: view.size.y / F32(height), sky: Sky.at(world.time()) }
  birds = world.flock.birds.sorted_by(bird => bird.at.y + bird.height * 10)
  rings = Buffer.of(
    world.weather.drops.map(drop => Ripple.of(drop, world.time())) + birds.flat_map(ripples.around)
  )

  slopes = frame.render_to_texture(width, height, transparent, format: :rg16_float, (edit pass) => {
    scene.draw_rings(edit pass, rings)
  })

  reflections = frame.render_to_texture(width, height, transparent, (edit pass) => {
    scene.draw_strokes(edit pass, birds.flat_map(plumage.reflection))
  })

  frame.render_to_screen(white, (edit pass) => {
    panes = world.flat.pans.map(pan => Pane.new(pan, world.time()))
    scene.draw_ground(edit pass, world.crust.sites, panes, slopes, reflections, grain)
    scene.draw_strokes(edit pass, birds.flat_map(plumage.figure))
    scene.draw_rain(edit pass, rings)
  })
}

pub fn draw_leaf(
  canvas: HTMLCanvasElement,
  leaf: Leaf,
  sites: [Vec2],
  view: Camera2d,
  grain: Texture,
) {
  frame = Frame.new(canvas)
  scene = Scene.at_noon(view, frame.height)
  frame.render_to_screen(white, (edit pass) => { scene.draw_tiles(edit pass, leaf, sites, grain) })
}

pub fn of_whole_leaf(leaf: Leaf, width: Extent, height: Extent, grain: Texture) -> Texture {
  scene = Scene.at_noon(Camera2d { top_left: Vec2.zero(), size: crust.size }, height)
  graphics.create_texture_by_drawing(width, height, white.opaque(), (edit pass) => {
    scene.draw_tiles(edit pass, leaf, leaf.crust().sites, grain)
  })
}

fn Scene.at_noon(view: Camera2d, height: Extent) -> Scene {
  Scene { view, blur: view.size.y / F32(height), sky: Sky.clear_noon() }
}

// A leaf is only the ground, with no ripples or reflections on it.
fn Scene.draw_tiles(self, edit pass: RenderPass, leaf: Leaf, sites: [Vec2], grain: Texture) {
  nothing = graphics.create_texture([0], 1)
  @draw_ground(edit pass, sites, leaf.tiles.map(Pane.of_tile), nothing, nothing, grain)
}

fn Scene.draw_ground(
  self,
  edit pass: RenderPass,
  all_sites: [Vec2],
  all_panes: [Pane],
  slopes: Texture,
  reflections: Texture,
  grain: Texture,
) {
  (sites, panes) = (Buffer.of(all_sites), Buffer.of(all_panes))
  pass.camera = @view
  pass.fill(pixel => {
    spot = Spot.new(pixel.position_2d(), @blur, sites.items(), grain)
    slope = slopes.sample(pixel.uv).rg()
    surface = Surface { slope, birds: reflections.sample(pixel.uv + slope * 0.15 / @view.size) }

    // A trace of noise keeps the sky's long gradients from showing bands.
    dither = 0.992 + random(pixel.column() % 1024 * 1024 + pixel.row() % 1024) * 0.016
    panes.items()[spot.id].color_at(spot, surface, @sky, grain) * dither
  })
}

fn Scene.draw_rings(self, edit pass: RenderPass, rings: Buffer<Ripple>) {
  pass.camera = @view
  pass.draw_quads(
    rings,
    :sum,
    ring => ring.quad(),
    (pixel, ring) => ring.slope_at(pixel.position_2d()),
  )
}

fn Scene.draw_strokes(self, edit pass: RenderPass, strokes: [Stroke]) {
  // The birds are lit a little more than the salt, so that they can still be seen among the stars.
  light = @sky.light().ground.mix(white, 0.38)
  pass.camera = @view
  pass.draw_quads(
    Buffer.of(strokes),
    :alpha,
    mark => mark.quad(@blur),
    (pixel, mark) => mark.color_at(pixel.position_2d(), @blur, light),
  )
}

fn Scene.draw_rain(self, edit pass: RenderPass, rings: Buffer<Ripple>) {
  light = @sky.light().ground
  pass.camera = @view
  pass.draw_quads(
    rings,
    :alpha,
    ring => ring.streak(@view),
    (pixel, _) => streak_color(pixel.uv, light),
  )
}
