// Draws the world.
import browser
import gpu
import graphics { Frame, Texture }
import shading { Camera2d, vec2, white }
import ./salt { Spot }
import ./world { World }

pub fn draw(canvas: HTMLCanvasElement, world: World, view: Camera2d, grain: Texture) {
  frame = Frame.new(canvas)
  blur = view.size.y / F32(frame.height)
  sites = gpu.Buffer.of(world.crust.sites)
  frame.render_to_screen(white, (edit pass) => {
    pass.camera = view
    pass.fill(pixel => {
      spot = Spot.new(pixel.position_2d(), blur, sites.items(), grain)
      spot.with_ridge(spot.bare(), vec2(0.8, -0.6))
    })
  })
}
