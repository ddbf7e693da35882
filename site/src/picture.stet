// Draws the world: first what lies on the water, then the ground, and then the birds and the rain.
import browser
import gpu { Buffer }
import graphics { Frame, RenderPass, Texture }
import shading { Camera2d, Vec2, random, transparent, white }
import ./leaf { Leaf }
import ./pane { Pane, Surface }
import ./plumage
import ./ripples { Ripple, streak_color }
import ./salt { Spot }
import ./sky { Sky }
import ./stroke { Stroke }
import ./world { World }

// What every pass of one frame needs. `blur` is the width of a pixel.
data Scene { view: Camera2d, blur: F32, sky: Sky }

pub fn draw(canvas: HTMLCanvasElement, world: World, view: Camera2d, grain: Texture) {
  var frame = Frame.new(canvas)
  (width, height) = (frame.width, frame.height)
  scene = Scene { view, blur: view.size.y / F32(height), sky: Sky.at(world.time()) }
  birds = world.flock.birds.sorted_by(bird => bird.at.y + bird.height * 10)
  rings = Buffer.of(
    world.weather.drops.map(drop => Ripple.of(drop, world.time())) + birds.flat_map(ripples.around)
  )

  slopes = frame.render_to_texture(width, height, transparent, format: :rg16_float, (edit pass) => {
    scene.draw_rings(edit pass, rings)
  })

  reflections = frame.render_to_texture(width, height, transparent, (edit pass) => {
    scene.draw_strokes(edit pass, birds.flat_map(plumage.reflection))
  })

  frame.render_to_screen(white, (edit pass) => {
    panes = world.flat.pans.map(pan => Pane.new(pan, world.time()))
    scene.draw_ground(edit pass, world.crust.sites, panes, slopes, reflections, grain)
    scene.draw_strokes(edit pass, birds.flat_map(plumage.figure))
    scene.draw_rain(edit pass, rings)
  })
}

// A leaf is only the ground, with no ripples or reflections on it.
pub fn draw_leaf(canvas: HTMLCanvasElement, leaf: Leaf, sites: [Vec2], view: Camera2d, grain: Texture) {
  var frame = Frame.new(canvas)
  scene = Scene { view, blur: view.size.y / F32(frame.height), sky: Sky.clear_noon() }
  nothing = frame.render_to_texture(1, 1, transparent, (edit _) => {})
  frame.render_to_screen(white, (edit pass) => {
    scene.draw_ground(edit pass, sites, leaf.tiles.map(Pane.of_tile), nothing, nothing, grain)
  })
}

fn Scene.draw_ground(
  self,
  edit pass: RenderPass,
  all_sites: [Vec2],
  all_panes: [Pane],
  slopes: Texture,
  reflections: Texture,
  grain: Texture,
) {
  (sites, panes) = (Buffer.of(all_sites), Buffer.of(all_panes))
  pass.camera = @view
  pass.fill(pixel => {
    spot = Spot.new(pixel.position_2d(), @blur, sites.items(), grain)
    slope = slopes.sample(pixel.uv).rg()
    surface = Surface { slope, birds: reflections.sample(pixel.uv + slope * 0.15 / @view.size) }

    // A trace of noise keeps the sky's long gradients from showing bands.
    dither = 0.992 + random(pixel.column() % 1024 * 1024 + pixel.row() % 1024) * 0.016
    panes.items()[spot.id].color_at(spot, surface, @sky, grain) * dither
  })
}

fn Scene.draw_rings(self, edit pass: RenderPass, rings: Buffer<Ripple>) {
  pass.camera = @view
  pass.draw_quads(
    rings,
    :sum,
    ring => ring.quad(),
    (pixel, ring) => ring.slope_at(pixel.position_2d()),
  )
}

fn Scene.draw_strokes(self, edit pass: RenderPass, strokes: [Stroke]) {
  // The birds are lit a little more than the salt, so that they can still be seen among the stars.
  light = @sky.light().ground.mix(white, 0.38)
  pass.camera = @view
  pass.draw_quads(
    Buffer.of(strokes),
    :alpha,
    mark => mark.quad(@blur),
    (pixel, mark) => mark.color_at(pixel.position_2d(), @blur, light),
  )
}

fn Scene.draw_rain(self, edit pass: RenderPass, rings: Buffer<Ripple>) {
  light = @sky.light().ground
  pass.camera = @view
  pass.draw_quads(
    rings,
    :alpha,
    ring => ring.streak(@view),
    (pixel, _) => streak_color(pixel.uv, light),
  )
}
