// Draws the world.
import browser
import gpu
import graphics { Frame, Texture }
import shading { Camera2d, white }
import ./pane { Pane }
import ./salt { Spot }
import ./sky { Sky }
import ./world { World }

pub fn draw(canvas: HTMLCanvasElement, world: World, view: Camera2d, grain: Texture) {
  frame = Frame.new(canvas)
  blur = view.size.y / F32(frame.height)
  sites = gpu.Buffer.of(world.crust.sites)
  panes = gpu.Buffer.of(world.flat.pans.map(pan => Pane.new(pan, world.time())))
  sky = Sky.at(world.time())
  frame.render_to_screen(white, (edit pass) => {
    pass.camera = view
    pass.fill(pixel => {
      spot = Spot.new(pixel.position_2d(), blur, sites.items(), grain)
      panes.items()[spot.id].color_at(spot, sky, grain)
    })
  })
}
