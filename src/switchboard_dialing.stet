// Dialing a number, ringing one of its lines, and answering.
part of switchboard

pub const ring_interval = 6s

// `:no_dial_tone` means that the caller's line is ringing or in a call already.
pub type Dialed = rings(LineId) | busy | no_lines | no_dial_tone

fn Line.answers_to(self, id: LineId, destination: Destination) -> Bool {
  match destination {
    :line(wanted) => id == wanted
    :group(number) => @group == number
  }
}

// Whether one line was rung longer ago than another, with a tie going to the lower number.
spec fn Switchboard.comes_before(self, id: LineId, other: LineId) -> Bool {
  @lines.get(id) is some(first)
    and @lines.get(other) is some(second)
    and (first.last_rung < second.last_rung or (first.last_rung == second.last_rung and id < other))
}

// Picks the free line that was rung longest ago, so that a machine which has stopped answering
// doesn't get every call.
fn Switchboard.pick_line(
  self,
  caller: LineId,
  destination: Destination,
  tried: Set<LineId>,
) -> Dialed {
  claim result is not :no_dial_tone
  claim (result is :no_lines) == every id, _ in @lines { not @is_in(id, destination) }
  claim if result is :rings(id) {
    @is_in(id, destination) and id != caller and @state(id) is :on_hook and not tried.has(id)
  }

  claim every id: LineId {
    if @is_in(id, destination) and id != caller and @state(id) is :on_hook and not tried.has(id) {
      result is :rings(picked) and not @comes_before(id, picked)
    }
  }

  lines = @lines.keys().filter(id => @lines[id].answers_to(id, destination))
  if lines.is_empty() { return :no_lines }
  free = lines.filter(id => id != caller and @lines[id].state is :on_hook and not tried.has(id))
  :rings(free.min_by(id => (@lines[id].last_rung, id)) else return :busy)
}

pub fn Switchboard.dial(
  edit self,
  caller: LineId,
  destination: Destination,
  offer: Offer,
  now: MonotonicTime,
  patience: Patience = Patience {},
) -> Dialed {
  spec before = old self

  // **Busy.** A caller hears busy only if the number has lines, and every one of them is taken.
  claim if result is :busy {
    (any id, _ in before.lines { before.is_in(id, destination) })
      and every id, line in before.lines {
        if before.is_in(id, destination) { id == caller or line.state is not :on_hook }
      }
  }

  // Nor is a call turned away in other words, unless there's no line to ring or to ring from.
  claim if result is :no_lines {
    every id, _ in before.lines { not before.is_in(id, destination) }
  }

  claim (result is :no_dial_tone)
    == not (before.lines.has(caller) and before.state(caller) is :on_hook | :off_hook)

  // The line that rings is one of that number's, and it was free. No other line is disturbed.
  claim if result is :rings(id) {
    before.is_in(id, destination)
      and before.state(id) is :on_hook
      and @state(id) == :ringing(caller)
      and @lines[caller].offer == offer
  }

  claim every other: LineId {
    other == caller or result == :rings(other) or @lines.get(other) == before.lines.get(other)
  }

  // It's the free one that was rung longest ago.
  claim if result is :rings(picked) {
    @last_rung(picked) == now and every id: LineId {
      if before.is_in(id, destination) and id != caller and before.state(id) is :on_hook {
        not before.comes_before(id, picked)
      }
    }
  }

  // It hunts only among a group's lines, and only if their setting isn't 0.
  claim if result is :rings(_) {
    if destination is :group(number) and patience.rings > 0 {
      @hunts.get(caller) is some(hunt)
        and hunt.number == number
        and hunt.patience == patience
        and @is_timing(caller, now)
        and every id: LineId { hunt.tried.has(id) == (result == :rings(id)) }
    } else {
      not @hunts.has(caller)
    }
  }

  // A call that's turned away takes no line, not even the caller's.
  claim if result is not :rings(_) { identical(self, before) }

  claim @keeps_inboxes(before, none) and @keeps_times(before, caller)

  if not @lines.has(caller) or @state(caller) is not :on_hook | :off_hook { return :no_dial_tone }
  dialed = @pick_line(caller, destination, Set())
  if dialed is :rings(callee) {
    @lines[caller].offer = offer
    @ring(caller, callee, now)
    if destination is :group(number) and patience.rings > 0 {
      @hunts[caller] = Hunt { number, patience, tried: Set.of([callee]), due: patience.due(now) }
    }
  }

  dialed
}

// Has a call begin to ring a free line.
fn Switchboard.ring(edit self, caller: LineId, callee: LineId, now: MonotonicTime) {
  proved require @lines.has(caller) and @state(caller) is :on_hook | :off_hook | :calling(_)
  proved require callee != caller and @state(callee) is :on_hook
  proved require if @hunts.has(caller) { @has_tried(caller, callee) }

  claim @state(caller) == :calling(callee) and @last_rung(callee) == now
  claim @keeps_inboxes(old self, none) and identical(@hunts, old @hunts)
  claim every id: LineId {
    if (old self).state(caller) == :calling(id) {
      @state(id) is :on_hook
    } else {
      id == caller or id == callee or @state(id) == (old self).state(id)
    }
  }

  if @state(caller) is :calling(previous) { @lines[previous].miss_call() }
  @lines[caller].state = :calling(callee)
  @lines[callee].state = :ringing(caller)
  @lines[callee].last_rung = now
}

// Answers a line that's ringing, and returns the call's speed. If the two ends have no speed in
// common, the call moves on or is over.
pub fn Switchboard.answer(edit self, id: LineId, offer: Offer, now: MonotonicTime) -> Speed? {
  spec before = old self

  claim if before.state(id) is :ringing(caller) {
    result == speeds.agree(before.lines[caller].offer, offer) and match result {
      some(speed) => @state(id) == :talking(caller, speed) and @keeps_states(before, id, caller)
      none => @state(id) is :on_hook and @has_dropped_out(before, id, now)
    }
  } else {
    result is none and identical(self, before)
  }

  // No S30 from an earlier call counts in this one.
  claim if result is not none and before.state(id) is :ringing(caller) {
    @lines[id].quiet_limit == 0
      and @lines[caller].quiet_limit == 0
      and @keeps_quiet_times(before, id, caller)
  } else {
    @keeps_quiet_times(before, none, none)
  }

  claim @keeps_inboxes(before, none) and @keeps_times(before, before.far_end(id))

  :ringing(caller) = @state(id) else return none
  speed = speeds.agree(@lines[caller].offer, offer) else {
    @drop_out(id, :on_hook, now)
    return none
  }

  @lines[caller].connect(id, speed)
  @lines[id].connect(caller, speed)
  @hunts.swap_remove(caller)
  speed
}

// A line starts with no misses. It gets one when a call stops ringing it without connecting, and
// has none again once any call connects.
spec fn Switchboard.counts_misses(self, before: Switchboard) -> Bool {
  every id, line in @lines {
    line.misses == match before.lines.get(id) {
      none => 0
      some(was) => if line.state is :talking(_, _) and was.state != line.state {
        0
      } else if was.state is :ringing(_) and was.state != line.state {
        min(was.misses + 1, Int.max_value())
      } else {
        was.misses
      }
    }
  }
}

fn Line.connect(edit self, to: LineId, speed: Speed) {
  @state = :talking(to, speed)
  @misses = 0
  @quiet_limit = 0
}

// Frees a line whose call has stopped ringing it without connecting.
fn Line.miss_call(edit self) {
  @state = :on_hook
  @misses = @misses.saturating_add(1)  // No line lasts for 2^63 calls, but this mustn't panic.
}
