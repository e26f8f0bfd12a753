// Picks tie lines between the routing frames of a broadcast plant.
//
// A Pool only decides and keeps track. The control software that owns it switches the crosspoints.

pub module

// A panic here would take the plant's control software down with it.
must not panic

import idmap { Id, IdMap }

// Names are labels for people. The pool never compares them.
pub data Frame { name: Text }
pub data Source { name: Text, frame: FrameId }
pub data Destination { name: Text, frame: FrameId }

// A tie runs one way, from an output of one frame to an input of another.
pub data Tie { name: Text, from: FrameId, to: FrameId }

// Use an id only with the pool that gave it out, since it may mean something else in another.
pub type FrameId = Id<Frame>
pub type SourceId = Id<Source>
pub type DestinationId = Id<Destination>
pub type TieId = Id<Tie>

// Why a call was refused. A refused call changes nothing.
pub type Refusal = tie_within_one_frame | unknown_frame

Refusal is Shown {
  fn text(self) -> Text {
    match self {
      :tie_within_one_frame => "a tie has to join two different frames"
      :unknown_frame => "the pool has no such frame"
    }
  }
}

pub type Pool {
  pub readonly frames: IdMap<Frame> = IdMap.new(),
  pub readonly sources: IdMap<Source> = IdMap.new(),
  pub readonly destinations: IdMap<Destination> = IdMap.new(),
  pub readonly ties: IdMap<Tie> = IdMap.new(),
}

pub fn Pool.new() -> Pool { Pool {} }

// Describing the plant

pub fn Pool.add_frame(edit self, name: Str) -> FrameId { @frames.add(Frame { name }) }

pub fn Pool.add_source(edit self, name: Str, frame: FrameId) -> SourceId fails Refusal {
  if not @frames.has(frame) { fail :unknown_frame }
  @sources.add(Source { name, frame })
}

pub fn Pool.add_destination(edit self, name: Str, frame: FrameId) -> DestinationId fails Refusal {
  if not @frames.has(frame) { fail :unknown_frame }
  @destinations.add(Destination { name, frame })
}

// Adds a tie that can take any source of the frame `from` to the destinations of the frame `to`.
pub fn Pool.add_tie(edit self, name: Str, from: FrameId, to: FrameId) -> TieId fails Refusal {
  if not @frames.has(from) or not @frames.has(to) { fail :unknown_frame }
  if from == to { fail :tie_within_one_frame }
  @ties.add(Tie { name, from, to })
}
