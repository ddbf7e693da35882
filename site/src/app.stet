// The page: it moves the world on and draws it at each frame.
import browser
import gpu
import graphics
import widgets/dialog { ConfirmDialog }
import widgets/toasts { ToastList }
import widgets/tooltips { Tooltips }
import ./aim
import ./browsing
import ./captions { Captions, LeafCaption }
import ./controls { AlbumControls, Controls }
import ./grain
import ./holding
import ./keyboard
import ./picture
import ./pointer
import ./shelf
import ./stage
import ./vault
import ./world { World }

// A hidden tab gets no frames, and the world waits for it.
const longest_frame_seconds = 0.25

const flat_label = "The Uyuni salt flat, seen from above. Pools reflect the sky, and dry into a mosaic of it. Press anywhere, or press R, to call a shower. Press G to send a gust, which dries a shower's water at once and keeps the sky that it was reflecting. The arrow keys, + and - move the view. Shift and the arrow keys move a ring, which aims R and G, and tells when its tile dried."
const leaf_label = "A leaf of the album: the salt flat as it was kept. The arrow keys, + and - move the view. Shift and the arrow keys move a ring, which tells when its tile dried."

// A point of the window is turned into a place on the flat only after the window has been measured.
// A handler can't leave that to the frames, since there are none while the GPU is away.
claim before stage.call_shower(_) { stage.resize called }
claim before stage.send_gust(_) { stage.resize called }
claim before stage.advance(_, _) { stage.resize called }
claim before stage.look(_) { stage.resize called }

// Only these three move the world on, rain on it or blow on it, and they claim not to while a leaf
// is open.
claim never uses World.advance except [stage.advance]
claim never uses World.call_shower except [stage.advance, stage.call_shower]
claim never uses World.send_gust except [stage.send_gust]

// A stored leaf is erased only to make room, or once the viewer has agreed to remove one.
claim never uses vault.erase except [shelf.erase_displaced, shelf.discard]
claim before shelf.discard(_) { dialog.confirm returned true }

// The browser may never answer a read, so only one function reads files, and it has a time limit.
claim never uses Files.read_text except [vault.read_in_time]

var screen: HTMLCanvasElement? = none
var has_gpu: Bool? = none

// A browser may take its GPU away, as after a long sleep, and then have none for a while.
task find_gpu {
  loop {
    @has_gpu = await gpu.start()
    if @has_gpu == true {
      await gpu.lost()
      @has_gpu = none
    }

    await sleep(2s)
  }
}

fn measure() {
  canvas = @screen else panic("the canvas is mounted before any event")
  stage.resize(F64(canvas.client_width), F64(canvas.client_height))
}

task play {
  run while @has_gpu == true and @screen is some(canvas)

  noise = grain.texture()
  var last_frame = await Window.next_frame()
  loop {
    now = await Window.next_frame()
    seconds = min((now - last_frame) / 1000.0, longest_frame_seconds)
    last_frame = now
    graphics.resize_to_display(canvas)
    measure()
    pointer.count_down_wait(seconds)
    stage.advance(seconds, holding.showers())
    if stage.opened is some(entry) {
      picture.draw_leaf(canvas, entry.leaf, browsing.sites, stage.camera.view(), noise)
    } else {
      picture.draw(canvas, stage.world, stage.camera.view(), noise)
    }
  }
}

view Page() {
  <main
    class="dark"
    on.keydown={
      measure()
      keyboard.press(event)
    }
    on.keyup={keyboard.lift(event)}
  >
    <canvas
      role="img"
      aria-label={if stage.opened is none { flat_label } else { leaf_label }}
      on.mount={@screen = element}
      on.pointerenter={aim.enter(event)}
      on.pointerdown={
        measure()
        pointer.press(event)
      }
      on.pointermove={
        measure()
        pointer.move(event)
      }
      on.pointerup={
        measure()
        pointer.lift(event)
      }
      on.pointercancel={pointer.cancel(event)}
      on.pointerleave={aim.leave(event)}
      on.wheel.prevent={
        measure()
        pointer.turn_wheel(event)
      }
      on.contextmenu={event.prevent_default()}
    ></canvas>
    if @has_gpu == false {
      <p class="notice">"This page needs WebGPU."</p>
    } else {
      if aim.ring is some(shares) {
        <div class="ring" style.left="{shares.x * 100.0}%" style.top="{shares.y * 100.0}%"></div>
      }
      if stage.opened is some(entry) {
        <LeafCaption leaf={entry.leaf}/>
        <AlbumControls leaf={entry.leaf} has_gpu={@has_gpu == true}/>
      } else {
        <Captions/>
        <Controls/>
      }
    }
    <ConfirmDialog/>
    <ToastList/>
    <Tooltips/>
  </main>
}
