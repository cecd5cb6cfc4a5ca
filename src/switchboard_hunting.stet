// Calls that move on from one of a board's lines to the next.
part of switchboard

// How many rings a call gives each line, and when its caller stops waiting.
pub data Patience { rings: HuntRings = 0, ends: MonotonicTime = MonotonicTime.distant_future() }

fn Patience.due(self, first_ring: MonotonicTime) -> MonotonicTime {
  first_ring + ring_interval * @rings
}

// A call that's ringing one of a group's lines, and may move on to the others.
data Hunt {
  number: Number,
  patience: Patience,
  tried: Set<LineId>,  // the lines that it has rung, including the one that's ringing
  due: MonotonicTime,  // when it next looks for a line
}

spec fn Switchboard.has_tried(self, caller: LineId, id: LineId) -> Bool {
  @hunts.get(caller) is some(hunt) and hunt.tried.has(id)
}

spec fn Switchboard.keeps_hunts(self, before: Switchboard) -> Bool {
  every caller: LineId {
    if before.state(caller) is :calling(_) and @state(caller) is :calling(_) {
      @hunts.get(caller)?.number == before.hunts.get(caller)?.number
        and @hunts.get(caller)?.patience == before.hunts.get(caller)?.patience
        and every id: LineId {
          if before.has_tried(caller, id) and @lines.has(id) { @has_tried(caller, id) }
        }
    }
  }
}

spec fn Switchboard.keeps_times(self, before: Switchboard, apart_from: LineId?) -> Bool {
  every caller, hunt in @hunts {
    caller == apart_from or before.hunts.get(caller)?.due == hunt.due
  }
}

// The caller whose hunt is due first, and when that is.
pub fn Switchboard.first_due(self) -> (LineId, MonotonicTime)? {
  claim every _, hunt in @hunts { result is some((_, due)) and due <= hunt.due }
  claim if result is some((caller, due)) { @hunts.get(caller)?.due == due }

  try @hunts.map((caller, hunt) => (caller, hunt.due)).min_by(it => it.1)
}

spec fn Switchboard.may_move_to(self, caller: LineId, id: LineId) -> Bool {
  @hunts.get(caller) is some(hunt)
    and @is_in(id, :group(hunt.number))
    and @state(id) is :on_hook
    and not hunt.tried.has(id)
}

spec fn Switchboard.has_next_line(self, caller: LineId) -> Bool {
  any id, _ in @lines { @may_move_to(caller, id) }
}

spec fn Switchboard.is_timing(self, caller: LineId, since: MonotonicTime) -> Bool {
  @hunts.get(caller) is some(hunt) and hunt.due == since + 6s * hunt.patience.rings
}

// Whether a call is now ringing what was its next line, which has 6n seconds. No line has changed
// but those two and the one that it left.
spec fn Switchboard.has_moved(
  self,
  before: Switchboard,
  caller: LineId,
  now: MonotonicTime,
) -> Bool {
  @state(caller) is :calling(next)
    and before.may_move_to(caller, next)
    and @last_rung(next) == now
    and @is_timing(caller, now)
    and every id: LineId {
      not (before.may_move_to(caller, id) and before.comes_before(id, next))
        and (id == caller
          or id == next
          or before.state(caller) == :calling(id)
          or @state(id) == before.state(id))
    }
}

// Whether a call that hunts has done as it should when it's time to move.
spec fn Switchboard.has_tried_to_move(
  self,
  before: Switchboard,
  caller: LineId,
  now: MonotonicTime,
) -> Bool {
  before.hunts.get(caller) is some(hunt)
    and before.state(caller) is :calling(left)
    and if now >= hunt.patience.ends {
      @state(caller) is :unanswered and @has_left_call(before, caller)
    } else if before.has_next_line(caller) {
      @has_moved(before, caller, now) and @state(left) is :on_hook
    } else {
      @keeps_states(before, none, none) and @hunts.get(caller)?.due == now + 6s
    }
}

// Moves a call on, if it's time to.
pub fn Switchboard.move_if_due(edit self, caller: LineId, now: MonotonicTime) {
  // **Moving on.** Once it's time, a call moves if it has a next line, and until then it doesn't.
  claim if (old @hunts).get(caller) is some(was) and (now >= was.due or now >= was.patience.ends) {
    @has_tried_to_move(old self, caller, now)
  } else {
    identical(self, old self)
  }

  claim @keeps_inboxes(old self, none) and @keeps_times(old self, caller)

  hunt = @hunts.get(caller) else return
  if now >= min(hunt.due, hunt.patience.ends) { @move_on(caller, now) }
}

// Moves a call that hunts to its next line, if it has one and its caller is still waiting.
fn Switchboard.move_on(edit self, caller: LineId, now: MonotonicTime) {
  claim if (old @hunts).has(caller) {
    @has_tried_to_move(old self, caller, now)
  } else {
    identical(self, old self)
  }

  claim @keeps_inboxes(old self, none) and @keeps_times(old self, caller)

  hunt = @hunts.get(caller) else return
  if now >= hunt.patience.ends {
    @leave_call(caller, :unanswered)
  } else if @pick_line(caller, :group(hunt.number), hunt.tried) is :rings(next) {
    @hunts[caller].due = hunt.patience.due(now)
    @hunts[caller].tried.add(next)
    @ring(caller, next, now)
  } else {
    @hunts[caller].due = now + ring_interval
  }
}
