// Saves a leaf as a picture, which is drawn afresh so that the window and the view don't matter.
import browser
import gpu
import ./grain
import ./leaf { Leaf }
import ./messages { say }
import ./picture

// The picture has the flat's own shape.
const width = 1920
const height = 1152

// The page has to have its GPU. No save waits for another, since that might have lost it by then.
pub action save(leaf: Leaf) {
  overlap if running

  png = await png_of(leaf) else return say("The picture couldn't be saved.")
  Files.download(File([png], leaf.picture_name(), type: "image/png"))
}

fn png_of(leaf: Leaf) -> Blob? {
  var bytes = List<u8>()
  for pixel in try await pixels_of(leaf) { bytes.put_le32(pixel) }

  // This keeps the canvas off the GPU, whose loss would leave it blank.
  canvas = OffscreenCanvas(width, height)
  pen = canvas.get_context("2d", will_read_frequently: true)
    else panic("a new canvas has a 2D context")
  pen.put_image_data(ImageData(Uint8ClampedArray(bytes), width, height), 0, 0)
  await canvas.convert_to_blob(type: "image/png") catch _ { return none }
}

// A read never ends if the GPU is lost meanwhile.
fn pixels_of(leaf: Leaf) -> List<u32>? {
  await race(
    () => some(await picture.of_whole_leaf(leaf, width, height, grain.texture()).read()),
    () => {
      await gpu.lost()
      none
    },
  )
}
