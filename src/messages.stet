// What the relay and its clients tell each other about stops. README.md shows these as JSON.
import json { Json }

// These sizes are far beyond what a van needs. The spec gives none.
pub type Name = Text where 1 <= it.size <= 64
pub type Address = Text where 1 <= it.size <= 500
pub type Note = Text where 1 <= it.size <= 200

pub data Stop is Json { id: Name, address: Address }

// A cancellation has the number of the first update that carries it, and its receipt repeats that.
pub data Cancellation is Json { stop: Name, cancellation: Int }

pub data Update is Json { update: Int, stops: List<Stop>, cancellations: List<Cancellation> }

pub type Outcome = delivered | failed

// What a driver says became of a stop. `update` is the latest in which the handheld saw the stop.
pub data Report is Json { stop: Name, update: Int, outcome: Outcome, note: Note? = none }

// What the relay made of a report. Only one that's `recorded` changes anything.
pub type Verdict = unknown | repeat | recorded
