import browser
import icons { Icon }
import widgets/dialog
import widgets/toasts
import ../jobs { Saver, Splitter }
import ../picture/specimen { Specimen }
import ./canvas { image_of }
import ./plate { half_width, paint_plate, plate_height, plate_width }

pub view SlabDialog(specimen: Specimen, on.close) {
  var label = specimen.latin_name()
  var slab: ImageBitmap? = none

  task split {
    :split(pixels) = await Splitter.split(specimen, half_width) else {
      toasts.show("The slab couldn't be split. Check your connection.", kind: :error)
      return await on.close()
    }

    @slab = await window.create_image_bitmap(image_of(pixels, 2 * half_width))
  }

  task paint {
    restart on @label, @slab is none

    image = @slab else return
    await next_draw()
    paint_plate(
      document.element("canvas#plate"),
      image,
      @label.trim(),
      "{specimen.mineral.label} on limestone · part and counterpart",
    )
  }

  fn save() {
    name = if @label.is_blank() { specimen.latin_name() } else { @label }
    if await Saver.save_plate("{name.trim()}.png") is not :saved {
      toasts.show("This browser couldn't make the picture.", kind: :error)
    }
  }

  <dialog.Dialog class="slab-dialog" aria-label="The split slab" on.close={on.close()}>
    <div class="plate" class.ready={@slab is not none}>
      <canvas
        id="plate"
        width={plate_width}
        height={plate_height}
        role="img"
        aria-label="Two halves of a slab, with the fern mirrored on them"
      ></canvas>
      if @slab is none { <p role="status">"Splitting the stone…"</p> }
    </div>
    <form on.submit={await save()}>
      <label>"Label" <input maxlength="60" value={edit @label}/></label>
      <button type="button" on.click={on.close()}>"Close"</button>
      <button class="primary" disabled={@slab is none}>
        <Icon name={icons.download}/>"Save picture"
      </button>
    </form>
  </dialog.Dialog>
}
