// The change that a hand is making to the selected frame, on the stone or with a slider. It's only
// a draft until the studio settles it.
import ../rules/frame { Frame }
import ../rules/grip { Grip }
import ../rules/shape { Vector }

// A press only selects until it has gone this many of the window's pixels, since a hand can slip.
const mouse_slip = 4.0
const finger_slip = 10.0

// Where a pointer is, in the window's pixels and in the picture.
pub data Position { in_window: Vector, in_picture: Vector }

// A pointer that's down on a frame or one of its handles. `frame` is as it was at the start, and
// each move begins again from that, so that rounding can't build up.
pub data Press {
  pointer: Int,
  is_finger: Bool,
  grip: Grip,
  frame: Frame,
  start: Position,
  is_drag: Bool = false,
}

pub var stone_press: Press? = none

// What the selected frame will be if the gesture is settled now.
pub var draft: Frame? = none

// A slider has to hear of each gesture's end, and watches this count for that. It can't watch the
// draft, since it may be held without having made one.
pub var end_count = 0

pub fn reshape(frame: Frame) { @draft = frame }

pub fn begin_press(press: Press) { @stone_press = press }

pub fn is_pressed_by(pointer: Int) -> Bool { @stone_press?.pointer == pointer }

pub fn move_press(to: Position) {
  some(press) = edit @stone_press else return
  slip = if press.is_finger { finger_slip } else { mouse_slip }
  if (to.in_window - press.start.in_window).length() >= slip { press.is_drag = true }
  if press.is_drag {
    reshape(press.grip.pull(press.frame, press.start.in_picture, to.in_picture))
  }
}

// Ends any gesture, and hands over its draft.
pub fn finish() -> Frame? {
  @stone_press = none
  @end_count += 1
  @draft.take()
}

// Ends any gesture, and drops its draft.
pub fn cancel() { _ = finish() }
