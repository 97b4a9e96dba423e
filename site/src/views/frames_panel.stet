// The list of frames, and the controls for the one that's selected.
import icons { Icon }
import ../rules/dial { Dial, Dialer }
import ../rules/frame { Frame, unit }
import ../rules/pose { Pose }
import ../rules/shape { Shape }
import ../state/gesture
import ../state/studio
import ./hold { Hold }

pub view FramesPanel() {
  <section aria-labelledby="frames-title">
    <h2 id="frames-title">"Frames"</h2>
    <div class="parts">
      for index, part in studio.specimen.fern.parts key index {
        <PartButtons index={index} is_locked={part.is_locked}/>
      }
    </div>
    <p class="hint">"A locked frame passes to every offspring unchanged."</p>
    <div
      class="dials ink-{studio.selected + 1}"
      role="group"
      aria-label="The pose of frame {studio.selected + 1}"
    >
      for dial in Dial.all { <Slider dial={dial}/> }
      <Numbers frame={studio.part.frame}/>
    </div>
    <div class="actions">
      <button class="small" on.click={studio.flip()}>
        <Icon name={icons.flip_horizontal_2}/>"Flip"
      </button>
      <button class="small" disabled={not studio.can_add} on.click={studio.add_part()}>
        <Icon name={icons.plus}/>"Add"
      </button>
      <button class="small" disabled={not studio.can_remove} on.click={studio.remove_part()}>
        <Icon name={icons.minus}/>"Remove"
      </button>
    </div>
  </section>
}

view PartButtons(index: Int, is_locked: Bool) {
  <div class="part ink-{index + 1}">
    <button
      class="plain pick"
      aria-label="Frame {index + 1}"
      aria-pressed={index == studio.selected}
      on.click={studio.select(index)}
    >
      {index + 1}
    </button>
    <button
      class="plain lock"
      aria-label="Lock frame {index + 1}"
      aria-pressed={is_locked}
      on.click={studio.toggle_lock(index)}
    >
      <Icon name={if is_locked { icons.lock } else { icons.lock_open }}/>
    </button>
  </div>
}

view Slider(dial: Dial) {
  var dialer = Dialer(dial)
  var hold = Hold()

  live reading = dial.reading(Pose.of(studio.part.frame))

  // Escape or Undo can end the gesture while the slider is still held.
  task end_drag {
    restart on gesture.end_count

    if not @hold.is_held() { return }
    @hold.break_off()
    Window.focus("dial-{dial.name}")
  }

  <div class="dial">
    <span>{dial.label}</span>
    // A slider that's let go where it began sends no change, so the release ends the gesture too.
    <input
      type="range"
      id="dial-{dial.name}"
      key={@hold.key}
      aria-label={dial.label}
      min={dial.low}
      max={dial.high}
      value={@reading}
      on.input={gesture.reshape(@dialer.move(studio.settled_frame, value))}
      on.change={studio.settle()}
      on.pointerdown={if event.button == 0 { @hold.grab(event.id) }}
      on.pointerup={
        @hold.release_all()
        studio.settle()
      }
      on.pointercancel={
        @hold.break_off()
        gesture.cancel()
      }
      on.keyup={if moves_a_slider(event.key) { studio.settle() }}
    />
    <span class="reading">"{@reading}{dial.suffix}"</span>
  </div>
}

// Any other key may be let go in the middle of a drag.
fn moves_a_slider(key: Str) -> Bool {
  key.starts_with("Arrow") or key is "Home" | "End" | "PageUp" | "PageDown"
}

view Numbers(frame: Frame) {
  // This rounds up, but not for the last digit of a frame's numbers.
  live percent = (Shape.of(frame).stretch() * 100.0 - 0.02).ceil()

  <p class="hint" id="shrinkage" class.at-limit={@percent >= 95.0}>
    "Shrinks every line to {@percent.to_fixed(0)}% or less."
    if @percent >= 95.0 { " That's the limit, so the picture can't run away." }
  </p>
  <div class="formulas">
    <p>{formula("x′", frame.a, frame.b, frame.e)}</p>
    <p>{formula("y′", frame.c, frame.d, frame.f)}</p>
  </div>
}

fn formula(name: Str, of_x: Int, of_y: Int, offset: Int) -> Text {
  "{name} = {term(of_x)}x {term(of_y)}y {term(offset)}"
}

fn term(number: Int) -> Text {
  sign = if number < 0 { "−" } else { "+" }
  "{sign}{number.abs() / unit}.{(number.abs() % unit).zero_pad(4)}"
}
