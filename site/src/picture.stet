// Draws the world.
import browser
import gpu { Buffer }
import graphics { Frame, RenderPass, Texture }
import shading { Camera2d, transparent, white }
import ./pane { Pane }
import ./ripples { Ripple, streak_color }
import ./salt { Spot }
import ./sky { Sky }
import ./world { World }

pub fn draw(canvas: HTMLCanvasElement, world: World, view: Camera2d, grain: Texture) {
  var frame = Frame.new(canvas)
  sky = Sky.at(world.time())
  light = sky.light().ground
  blur = view.size.y / F32(frame.height)
  rings = Buffer.of(world.weather.drops.map(drop => Ripple.of(drop, world.time())))

  slopes = frame.render_to_texture(
    frame.width,
    frame.height,
    transparent,
    format: :rg16_float,
    (edit pass) => {
      pass.camera = view
      pass.draw_quads(
        rings,
        :sum,
        ring => ring.quad(),
        (pixel, ring) => ring.slope_at(pixel.position_2d()),
      )
    },
  )

  frame.render_to_screen(white, (edit pass) => {
    pass.camera = view
    draw_ground(edit pass, world, sky, blur, slopes, grain)
    pass.draw_quads(
      rings,
      :alpha,
      ring => ring.streak(view),
      (pixel, _) => streak_color(pixel.uv, light),
    )
  })
}

fn draw_ground(
  edit pass: RenderPass,
  world: World,
  sky: Sky,
  blur: F32,
  slopes: Texture,
  grain: Texture,
) {
  sites = Buffer.of(world.crust.sites)
  panes = Buffer.of(world.flat.pans.map(pan => Pane.new(pan, world.time())))
  pass.fill(pixel => {
    spot = Spot.new(pixel.position_2d(), blur, sites.items(), grain)
    panes.items()[spot.id].color_at(spot, slopes.sample(pixel.uv).rg(), sky, grain)
  })
}
