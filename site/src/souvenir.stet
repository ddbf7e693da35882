// Saves a leaf as a picture, which is drawn afresh so that the window and the view don't matter.
import browser
import ./grain
import ./leaf { Leaf }
import ./picture

// The picture has the flat's own shape.
const width = 1920
const height = 1152

// The page has to have its GPU.
pub action save(leaf: Leaf) {
  queue if running

  pixels = await picture.of_whole_leaf(leaf, width, height, grain.texture()).read()
  var bytes = List<u8>()
  for pixel in pixels { bytes.put_le32(pixel) }

  canvas = OffscreenCanvas(width, height)
  pen = canvas.get_context("2d") else panic("a new canvas has a 2D context")
  pen.put_image_data(ImageData(Uint8ClampedArray(bytes), width, height), 0, 0)
  png = await canvas.convert_to_blob(type: "image/png")
  Files.download(File([png], leaf.picture_name(), type: "image/png"))
}
