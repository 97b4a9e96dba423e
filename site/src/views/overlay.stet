// The frames and their handles, which are drawn over the stone.
import page
import vectors { vec2 }
import ../rules/grip { Grip }
import ../rules/shape { Shape, Vector, whole_picture }
import ../state/gesture { Position, Press }
import ../state/lens
import ../state/replay
import ../state/studio

// These are in the units of the drawing's viewBox.
pub const side = 1000.0
const knob_stalk = 40.0

pub view Overlay() {
  live shapes = studio.specimen.fern.parts.map(part => Shape.of(part.frame))

  // Small frames lie on top of large ones, so that each can be reached.
  live stacking = List
    .filled_by(studio.settled.fern.parts.size, index => index)
    .sorted_by(index => -Shape.of(studio.settled.fern.parts[index].frame).area())

  // The pieces hear their own presses. The empty handler has the drawing capture the pointer.
  <svg
    id="frames"
    viewBox="0 0 {side} {side}"
    aria-hidden="true"
    class.dragging={gesture.stone_press is not none}
    on.pointerdown={}
    on.pointermove={if gesture.is_pressed_by(event.id) { gesture.move_press(position_of(event)) }}
    on.pointerup={if gesture.is_pressed_by(event.id) { studio.settle() }}
    on.pointercancel={if gesture.is_pressed_by(event.id) { gesture.cancel() }}
  >
    <WholePicture/>
    for index in @stacking {
      shape = @shapes.get(index) else continue
      <g
        class="frame ink-{index + 1}"
        class.selected={index == (replay.latest_hop?.frame_index else studio.selected)}
        on.pointerdown={grab(index, :body, event)}
      >
        <polygon class="margin" points={outline(shape)}/>
        <polygon class="outline" points={outline(shape)}/>
        <Tag shape={shape} index={index}/>
      </g>
    }
    if not replay.is_playing {
      <Handles shape={Shape.of(studio.part.frame)}/>
    }
  </svg>
}

view WholePicture() {
  live corner = place(whole_picture.at(-0.5, 0.0))

  <polygon class="whole" points={outline(whole_picture)}/>
  <text class="caption" x={@corner.x + 8.0} y={@corner.y - 10.0}>"the whole picture"</text>
}

// The tag is on a frame's left side, which shows whether it's flipped.
view Tag(shape: Shape, index: Int) {
  live at = place(shape.at(-0.5, 0.5))

  <g class="tag" transform="translate({@at.x} {@at.y})"><circle r="14"/><text>{index + 1}</text></g>
}

view Handles(shape: Shape) {
  live root = place(shape.root)
  live top = place(shape.at(0.0, 1.0))
  live knob = @top + ((@top - @root).normalize() else vec2(0.0, -1.0)) * knob_stalk

  <g class="handles ink-{studio.selected + 1}">
    <circle class="root" cx={@root.x} cy={@root.y} r="5"/>
    <line x1={@top.x} y1={@top.y} x2={@knob.x} y2={@knob.y}/>
    <g on.pointerdown={grab(studio.selected, :body, event)}>
      <Tag shape={shape} index={studio.selected}/>
    </g>
    <Handle grip={:side} at={place(shape.at(0.5, 0.0))}/>
    <Handle grip={:top} at={@top}/>
    <Handle grip={:knob} at={@knob}/>
  </g>
}

view Handle(grip: Grip, at: Vector) {
  <g
    class="handle grip-{grip.name}"
    transform="translate({at.x} {at.y})"
    on.pointerdown={grab(studio.selected, grip, event)}
  >
    <title>{grip.hint}</title>
    <circle class="reach" r="18"/>
    if grip == :knob {
      <circle class="mark" r="12"/>
    } else {
      <path class="mark" d="M0 -12 12 0 0 12 -12 0Z"/>
    }
  </g>
}

pub fn place(spot: Vector) -> Vector { lens.camera.project(spot, vec2(side, side)) }

fn outline(shape: Shape) -> Text {
  shape.corners().map(spot => "{place(spot).x.to_fixed(1)},{place(spot).y.to_fixed(1)}").join(" ")
}

fn grab(index: Int, grip: Grip, event: PointerEvent) {
  // A second finger doesn't take the frame from the first.
  is_taken = gesture.stone_press is some(press) and press.pointer != event.id
  if event.button != 0 or is_taken { return }

  start = position_of(event)
  studio.select(index)
  gesture.begin_press(Press {
    pointer: event.id,
    is_finger: event.touch,
    grip,
    frame: studio.settled_frame,
    start,
  })
}

fn position_of(event: PointerEvent) -> Position {
  box = page.rect("#frames") else panic("the frames aren't drawn")
  in_window = vec2(event.client_x, event.client_y)
  in_picture = lens.camera.spot_at(in_window - vec2(box.x, box.y), vec2(box.width, box.height))
  Position { in_window, in_picture }
}
