// The lines of all the connected machines. It's edited in place, where a panic would end the whole
// server, so it's proved not to.
must not panic

import ./numbers { line_count, LineId }

data Line {}

pub type Switchboard { lines: Map<LineId, Line> = Map(), newest: LineId = 0 }

pub fn Switchboard.new() -> Switchboard { Switchboard {} }

// Returns a new line, or none if they're all in use. Ids are given out in rotation, so that a call
// for a machine that has just left doesn't ring a stranger.
pub fn Switchboard.plug_in(edit self) -> LineId? {
  // Nobody is given a line that's in use.
  claim if result is some(id) { not (old @lines).has(id) and @lines.has(id) }

  for step in 1..=line_count {
    id: LineId = (@newest + step) % line_count
    if @lines.has(id) { continue }
    @lines[id] = Line {}
    @newest = id
    return id
  }

  none
}

pub fn Switchboard.unplug(edit self, id: LineId) { @lines.swap_remove(id) }
