import browser

pub fn image_of(bytes: [u8], width: Int) -> ImageData { ImageData(Uint8ClampedArray(bytes), width) }

// Fills a canvas with these pixels, and sizes it to match.
pub fn show_pixels(canvas: HTMLCanvasElement, bytes: [u8], width: Int) {
  image = image_of(bytes, width)
  if canvas.width != image.width { canvas.width = image.width }
  if canvas.height != image.height { canvas.height = image.height }
  pen = canvas.get_context("2d") else return
  pen.put_image_data(image, 0, 0)
}

pub fn png_of(canvas: HTMLCanvasElement) -> Blob? {
  snapshot = OffscreenCanvas(canvas.width, canvas.height)
  (try snapshot.get_context("2d")).draw_image(canvas, 0, 0)
  await snapshot.convert_to_blob(type: "image/png") catch _ { return none }
}
