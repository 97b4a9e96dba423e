// The frames and their handles, which are drawn over the stone.
import vectors { vec2 }
import ../rules/grip { Grip }
import ../rules/shape { Shape, Vector, whole_picture }
import ../state/lens
import ../state/replay
import ../state/studio { Drag }

// These are in the units of the drawing's viewBox.
pub const side = 1000.0
const knob_stalk = 40.0

// A press only selects until it has gone this many of the window's pixels, since a hand can slip.
const mouse_slip = 4.0
const finger_slip = 10.0

pub view Overlay() {
  // A piece notes that it was pressed, and then the drawing's own handler finds where.
  var pressed: (Int, Grip)? = none

  // Where in the window the pointer went down, until it has gone far enough to be dragging.
  var resting_at: Vector? = none

  live shapes = studio.specimen.fern.parts.map(part => Shape.of(part.frame))

  // Small frames lie on top of large ones, so that each can be reached.
  live stacking = List
    .filled_by(studio.settled.fern.parts.size, index => index)
    .sorted_by(index => -Shape.of(studio.settled.fern.parts[index].frame).area())

  fn press(event: PointerEvent) {
    (index, grip) = @pressed.take() else return
    if event.button == 0 {
      studio.start_drag(index, Drag { pointer: event.id, grip, from: spot_under(event) })
      if studio.is_dragged_by(event.id) { @resting_at = vec2(event.client_x, event.client_y) }
    }
  }

  fn follow(event: PointerEvent) {
    slip = if event.touch { finger_slip } else { mouse_slip }
    if @resting_at is some(start)
        and (vec2(event.client_x, event.client_y) - start).length() < slip {
      return
    }

    @resting_at = none
    studio.drag_to(spot_under(event))
  }

  <svg
    id="frames"
    viewBox="0 0 {side} {side}"
    aria-hidden="true"
    class.dragging={studio.drag is not none}
    on.pointerdown={press(event)}
    on.pointermove={if studio.is_dragged_by(event.id) { follow(event) }}
    on.pointerup={if studio.is_dragged_by(event.id) { studio.settle() }}
    on.pointercancel={if studio.is_dragged_by(event.id) { studio.cancel_gesture() }}
  >
    <WholePicture/>
    for index in @stacking {
      shape = @shapes.get(index) else continue
      <g
        class="frame ink-{index + 1}"
        class.selected={index == (replay.latest_hop?.frame_index else studio.selected)}
        on.pointerdown={@pressed = (index, :body)}
      >
        <polygon class="margin" points={outline(shape)}/>
        <polygon class="outline" points={outline(shape)}/>
        <Tag shape={shape} index={index}/>
      </g>
    }
    if not replay.is_playing {
      <Handles shape={Shape.of(studio.part.frame)} on.grab={@pressed = (studio.selected, value)}/>
    }
  </svg>
}

view WholePicture() {
  live corner = place(whole_picture.at(-0.5, 0.0))

  <polygon class="whole" points={outline(whole_picture)}/>
  <text class="caption" x={@corner.x + 8.0} y={@corner.y - 10.0}>"the whole picture"</text>
}

// The tag is on a frame's left side, which shows whether it's flipped.
view Tag(shape: Shape, index: Int) {
  live at = place(shape.at(-0.5, 0.5))

  <g class="tag" transform="translate({@at.x} {@at.y})"><circle r="14"/><text>{index + 1}</text></g>
}

view Handles(shape: Shape, on.grab: Grip) {
  live root = place(shape.root)
  live top = place(shape.at(0.0, 1.0))
  live knob = @top + ((@top - @root).normalize() else vec2(0.0, -1.0)) * knob_stalk

  <g class="handles ink-{studio.selected + 1}">
    <circle class="root" cx={@root.x} cy={@root.y} r="5"/>
    <line x1={@top.x} y1={@top.y} x2={@knob.x} y2={@knob.y}/>
    <g on.pointerdown={on.grab(:body)}><Tag shape={shape} index={studio.selected}/></g>
    <Handle grip={:side} at={place(shape.at(0.5, 0.0))} on.grab={on.grab(:side)}/>
    <Handle grip={:top} at={@top} on.grab={on.grab(:top)}/>
    <Handle grip={:knob} at={@knob} on.grab={on.grab(:knob)}/>
  </g>
}

view Handle(grip: Grip, at: Vector, on.grab) {
  <g
    class="handle grip-{grip.name}"
    transform="translate({at.x} {at.y})"
    on.pointerdown={on.grab()}
  >
    <title>{grip.hint}</title>
    <circle class="reach" r="18"/>
    if grip == :knob {
      <circle class="mark" r="12"/>
    } else {
      <path class="mark" d="M0 -12 12 0 0 12 -12 0Z"/>
    }
  </g>
}

pub fn place(spot: Vector) -> Vector { lens.camera.project(spot, vec2(side, side)) }

fn outline(shape: Shape) -> Text {
  shape.corners().map(spot => "{place(spot).x.to_fixed(1)},{place(spot).y.to_fixed(1)}").join(" ")
}

fn spot_under(event: PointerEvent) -> Vector {
  lens.camera.spot_at(vec2(event.x, event.y), vec2(event.width, event.height))
}
