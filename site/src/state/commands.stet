// The keyboard's shortcuts.
import widgets/shortcuts { Command }
import ./cabinet
import ./gesture
import ./nursery
import ./replay
import ./studio

pub type Shortcut = undo | redo | cancel | breed | lock | favorite | watch

pub const all: List<Command<Shortcut>> = [
  Command { id: :breed, label: "Breed again", keys: "b" },
  Command { id: :lock, label: "Lock or unlock the selected frame", keys: "l" },
  Command { id: :favorite, label: "Keep or drop a favorite", keys: "f" },
  Command { id: :watch, label: "Watch it form", keys: "w" },
  Command { id: :cancel, label: "Cancel a drag", keys: "escape" },
  Command { id: :undo, label: "Undo", keys: "mod+z" },
  Command { id: :redo, label: "Redo", keys: "mod+shift+z" },
]

var listener = shortcuts.Listener()

pub fn press(event: KeyEvent) {
  shortcut = @listener.press(event, all) else return

  // A held key would turn a lock or a favorite on and off, and leave it either way.
  if event.repeat and shortcut is not :undo | :redo { return }
  match shortcut {
    :undo => studio.step_back()
    :redo => studio.step_forward()
    :cancel => gesture.cancel()
    :breed => nursery.breed_again()
    :lock => studio.toggle_lock(studio.selected)
    :favorite => cabinet.toggle_current()
    :watch => replay.toggle()
  }
}
