// The mate that the fern is being crossed with. Choosing one, or stopping, is no step of Undo.
import ../picture/specimen { Specimen }

pub data Mate { name: Text, specimen: Specimen }

pub var mate: Mate? = none

pub live has_mate = @mate is not none
pub live mate_fern = @mate?.specimen.fern

pub fn begin(take mate: Mate) { @mate = mate }

pub fn stop() { @mate = none }
