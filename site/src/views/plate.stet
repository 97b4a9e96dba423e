// The picture that's saved, which has the split slab on dark cloth with a label under it.
import browser

pub const plate_width = 2400
pub const plate_height = 1800
pub const half_width = 1060

const serif = `"Iowan Old Style", "Palatino Linotype", Palatino, Georgia, "Liberation Serif", serif`

pub fn paint_plate(canvas: HTMLCanvasElement, slab: ImageBitmap, title: Str, subtitle: Str) {
  pen = canvas.get_context("2d") else return
  paint_cloth(pen)
  paint_slab(pen, slab)
  paint_label(pen, title, subtitle)
}

fn paint_cloth(pen: CanvasRenderingContext2D) {
  light = pen.create_radial_gradient(plate_width / 2, 700, 200, plate_width / 2, 700, 1600)
  light.add_color_stop(0, "#38312a")
  light.add_color_stop(1, "#12100e")
  pen.fill_style = light
  pen.fill_rect(0, 0, plate_width, plate_height)
}

fn paint_slab(pen: CanvasRenderingContext2D, slab: ImageBitmap) {
  pen.save()
  pen.shadow_color = "#000c"
  pen.shadow_blur = 60
  pen.shadow_offset_y = 30
  pen.draw_image(slab, plate_width / 2 - half_width, 120)
  pen.restore()
}

fn paint_label(pen: CanvasRenderingContext2D, title: Str, subtitle: Str) {
  pen.text_align = :center
  pen.fill_style = "#eadcbd"
  pen.font = "italic 76px {serif}"
  pen.fill_text(title, plate_width / 2, 1630, max_width: 2 * half_width)
  pen.fill_style = "#a89a80"
  pen.font = "40px {serif}"
  pen.fill_text(subtitle, plate_width / 2, 1700)
}
