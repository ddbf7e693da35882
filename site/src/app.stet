// The page: it moves the world on and draws it at each frame.
import browser
import gpu
import graphics
import shading { Camera2d, vec2 }
import ./grain
import ./picture
import ./world { World }

// A hidden tab gets no frames, and the world waits for it.
const longest_frame_seconds = 0.25

var screen: HTMLCanvasElement? = none
var has_gpu: Bool? = none
var world = World()

// A browser may take its GPU away, as after a long sleep, and then have none for a while.
task find_gpu {
  loop {
    @has_gpu = await gpu.start()
    if @has_gpu == true {
      await gpu.lost()
      @has_gpu = none
    }

    await sleep(2s)
  }
}

task play {
  run while @has_gpu == true and @screen is some(canvas)

  noise = grain.texture()
  var last_frame = await Window.next_frame()
  loop {
    now = await Window.next_frame()
    @world.advance(min((now - last_frame) / 1000.0, longest_frame_seconds))
    last_frame = now
    graphics.resize_to_display(canvas)
    view = Camera2d {
      top_left: vec2(0, 0),
      size: vec2(F32(canvas.width) / F32(canvas.height), 1) * 48,
    }

    picture.draw(canvas, @world, view, noise)
  }
}

view Page() {
  <main>
    <canvas
      role="img"
      aria-label="The Uyuni salt flat, seen from above."
      on.mount={@screen = element}
    ></canvas>
    if @has_gpu == false { <p>"This page needs WebGPU."</p> }
  </main>
}
