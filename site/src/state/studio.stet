// The specimen that's being worked on, its history, and each change that can be made to it.
import extra/undo { History }
import ../picture/mineral { Mineral }
import ../picture/specimen { Specimen }
import ../rules/fern { Fern, Part, fewest_parts, most_parts }
import ../rules/frame { Frame }
import ../rules/pose { flipped, sprout }
import ./crossing { Mate }
import ./gesture
import ./saving { OnStone, Source }

// What a step of the history leads to. Only the pick of a hybrid has a mate, which Undo brings
// back. A link's specimen is only being looked at, and any change to it is another version.
data Version { specimen: Specimen, picked_with: Mate? = none, is_link: Bool = false }

var version = Version {
  specimen: saving.on_stone.specimen,
  is_link: saving.on_stone.source == :link,
}

// This leaves out a gesture that's still going on.
pub live settled = @version.specimen

// The fern as the latest gesture left it.
pub var last_shaped: Fern? = none

var last_selected = 1
var history = History<Version>.new()

pub live selected = min(@last_selected, @settled.fern.parts.size - 1)
pub live settled_frame = @settled.fern.parts[@selected].frame
pub live specimen = if gesture.draft is some(frame) { with_frame(frame) } else { @settled }
pub live part = @specimen.fern.parts[@selected]
pub live can_add = @settled.fern.parts.size < most_parts
pub live can_remove = @settled.fern.parts.size > fewest_parts
pub live can_undo = @history.can_undo()
pub live can_redo = @history.can_redo()

task keep_saved {
  restart on @version

  // With nothing to undo, the stone has what the page opened with.
  source: Source = if @version.is_link { :link } else if @can_undo { :change } else { :opening }
  saving.save(OnStone { specimen: @settled, source })
}

fn with_frame(frame: Frame) -> Specimen {
  var shaped = @settled
  shaped.fern.parts[@selected].frame = frame
  shaped
}

// Ends any gesture, and makes all of it one step of the history.
pub fn settle() {
  shaped = with_frame(gesture.finish() else return)
  step_to(Version { specimen: shaped })
  @last_shaped = shaped.fern
}

pub fn select(index: Int) {
  settle()
  @last_selected = index
}

fn step_to(take next: Version) {
  if next.specimen == @settled { return }
  @history.record(replace(edit @version, next))
}

fn change(make_change: fn(edit Specimen)) {
  settle()
  var changed = @settled
  make_change(edit changed)
  step_to(Version { specimen: changed })
}

pub fn set_specimen(specimen: Specimen) { change(it => it = copy specimen) }

// Opens a link's specimen. If that's on the stone already it's no step, but it's the link's now.
pub fn look_at(specimen: Specimen) {
  settle()
  linked = Version { specimen, is_link: true }
  if specimen == @settled { @version = linked } else { step_to(linked) }
}

pub fn set_fern(fern: Fern) {
  claim @settled.fern == fern and gesture.draft is none

  change(it => it.fern = copy fern)
}

// Picking a mutation or a hybrid ends any crossing.
pub fn set_offspring(fern: Fern) {
  claim @settled.fern == fern and gesture.draft is none
  claim @version.specimen.mineral == old @version.specimen.mineral and crossing.mate is none

  settle()
  step_to(Version { specimen: Specimen { ..@settled, fern }, picked_with: crossing.mate })
  crossing.stop()
}

pub fn set_mineral(mineral: Mineral) { change(it => it.mineral = mineral) }

pub fn toggle_lock(index: Int) {
  change(it => it.fern.parts[index].is_locked = not it.fern.parts[index].is_locked)
}

pub fn flip() {
  settle()
  gesture.reshape(flipped(@settled_frame))
  settle()
}

pub fn add_part() {
  if not @can_add { return }
  index = @settled.fern.parts.size
  frame = sprout(@settled.fern.frames())
  change(it => it.fern.parts.push(Part { frame }))
  select(index)
}

pub fn remove_part() {
  if not @can_remove { return }
  index = @selected
  change(it => _ = it.fern.parts.remove(index))
}

pub fn step_back() {
  settle()
  undone = @version
  if not @history.undo(edit @version) { return }
  if undone.picked_with is some(mate) { crossing.begin(mate) }
}

pub fn step_forward() {
  settle()
  if not @history.redo(edit @version) { return }
  if @version.picked_with is not none { crossing.stop() }
}
