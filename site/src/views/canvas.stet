import browser

// Fills a canvas with these pixels, and sizes it to match.
pub fn show_pixels(canvas: HTMLCanvasElement, bytes: [u8], width: Int) {
  height = bytes.size / (4 * width)
  if canvas.width != width { canvas.width = width }
  if canvas.height != height { canvas.height = height }
  pen = canvas.get_context("2d") else return
  pen.put_image_data(ImageData(Uint8ClampedArray(bytes), width, height), 0, 0)
}
