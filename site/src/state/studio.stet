// The specimen that's being worked on, and its history.
import extra/undo { History }
import ../picture/mineral { Mineral }
import ../picture/specimen { Specimen }
import ../rules/fern { Fern }
import ../rules/starters { Starter }

pub var specimen = Specimen { fern: Starter.frond.fern() }
var history = History<Specimen>.new()

pub live can_undo = @history.can_undo()
pub live can_redo = @history.can_redo()

fn change(make_change: fn(edit Specimen)) { @history.change(edit @specimen, make_change) }

pub fn set_fern(fern: Fern) { change(it => it.fern = copy fern) }

pub fn set_mineral(mineral: Mineral) { change(it => it.mineral = mineral) }

pub fn step_back() { @history.undo(edit @specimen) }

pub fn step_forward() { @history.redo(edit @specimen) }
