// Finds the frames, which are the spans of a recording in which the select wire is active.
import ./piece { Wire }

pub type Level = low | high
pub data Select { wire: Wire, active: Level = :low }
