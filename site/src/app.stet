// The page: it moves the world on and draws it at each frame.
import browser
import gpu
import graphics
import shading { Camera2d, vec2 }
import widgets/shortcuts { Command }
import widgets/tooltips { Tooltips }
import ./controls { Controls }
import ./grain
import ./pace { Pace }
import ./picture
import ./stage

// A hidden tab gets no frames, and the world waits for it.
const longest_frame_seconds = 0.25

const commands: List<Command<Pace>> = [
  Command { id: Pace.paused, label: "Pause", keys: "p" },
  Command { id: Pace.hurried, label: "Hurry", keys: "h" },
  Command { id: Pace.to_dusk, label: "To dusk", keys: "d" },
]

var screen: HTMLCanvasElement? = none
var has_gpu: Bool? = none
var listener = shortcuts.Listener()

// A browser may take its GPU away, as after a long sleep, and then have none for a while.
task find_gpu {
  loop {
    @has_gpu = await gpu.start()
    if @has_gpu == true {
      await gpu.lost()
      @has_gpu = none
    }

    await sleep(2s)
  }
}

task play {
  run while @has_gpu == true and @screen is some(canvas)

  noise = grain.texture()
  var last_frame = await Window.next_frame()
  loop {
    now = await Window.next_frame()
    stage.advance(min((now - last_frame) / 1000.0, longest_frame_seconds))
    last_frame = now
    graphics.resize_to_display(canvas)
    view = Camera2d {
      top_left: vec2(0, 0),
      size: vec2(F32(canvas.width) / F32(canvas.height), 1) * 48,
    }

    picture.draw(canvas, stage.world, view, noise)
  }
}

view Page() {
  <main
    class="dark"
    on.keydown={if @listener.press(event, commands) is some(pace) { stage.toggle(pace) }}
  >
    <canvas
      role="img"
      aria-label="The Uyuni salt flat, seen from above."
      on.mount={@screen = element}
    ></canvas>
    if @has_gpu == false { <p class="notice">"This page needs WebGPU."</p> } else { <Controls/> }
    <Tooltips/>
  </main>
}
