// The ways in which a line leaves its call.
part of switchboard

// Whether the rest of the board is as it should be once this line has left its call, if it had one.
// A line that it was ringing is free, and one that was calling it is left off the hook.
spec fn Switchboard.has_left_call(self, before: Switchboard, id: LineId) -> Bool {
  match before.state(id) {
    :calling(to) => @state(to) is :on_hook and @keeps_states(before, id, to)
    :ringing(from) => @state(from) is :off_hook and @keeps_states(before, id, from)
    :talking(to, speed) => @state(to) == :ending(speed) and @keeps_states(before, id, to)
    :on_hook | :off_hook | :unanswered | :ending(_) => @keeps_states(before, id, none)
  }
}

// Returns true, and frees the line, if it's time to tell its machine that its call is over.
pub fn Switchboard.lose_carrier(edit self, id: LineId) -> Bool {
  // **Hanging up.** That's only once the line has received all that was sent to it.
  claim result == ((old self).state(id) is :ending(_) and (old self).inbox(id).size == 0)
  claim if result {
    @state(id) is :on_hook and @keeps_states(old self, id, none)
  } else {
    identical(self, old self)
  }

  claim @keeps_inboxes(old self, none)

  if @state(id) is not :ending(_) or @has_bytes(id) { return false }
  @leave_call(id, :on_hook)
  true
}

// A line that's ringing is on the hook already, so it goes on ringing.
pub fn Switchboard.hang_up(edit self, id: LineId) {
  claim if @lines.has(id) and (old self).state(id) is not :ringing(_) {
    @state(id) is :on_hook and @has_left_call(old self, id)
  } else {
    identical(self, old self)
  }

  // The far end keeps what it was sent, and its line stays taken while it receives that.
  claim @keeps_inboxes(old self, id)

  if @state(id) is not :ringing(_) { @leave_call(id, :on_hook) }
}

// Like `has_left_call`, but a hunt that was ringing this line moves on if it can.
spec fn Switchboard.has_dropped_out(
  self,
  before: Switchboard,
  id: LineId,
  now: MonotonicTime,
) -> Bool {
  if before.state(id) is :ringing(caller) and before.hunts.get(caller) is some(hunt) {
    if now >= hunt.patience.ends {
      @state(caller) is :unanswered and @keeps_states(before, id, caller)
    } else if before.has_next_line(caller) {
      @has_moved(before, caller, now)
    } else {
      @has_left_call(before, id)
    }
  } else {
    @has_left_call(before, id)
  }
}

// Takes a line off the hook without a carrier, which makes it busy and ends any ringing.
pub fn Switchboard.pick_up(edit self, id: LineId, now: MonotonicTime) {
  claim if (old self).state(id) is :on_hook | :ringing(_) {
    @state(id) is :off_hook and @has_dropped_out(old self, id, now)
  } else {
    identical(self, old self)
  }

  claim @keeps_inboxes(old self, none) and @keeps_times(old self, (old self).far_end(id))

  if @state(id) is :on_hook | :ringing(_) { @drop_out(id, :off_hook, now) }
}

// Takes a line out of its call. If that was ringing it, it moves on at once if it can.
fn Switchboard.drop_out(edit self, id: LineId, next: State, now: MonotonicTime) {
  proved require next is :on_hook | :off_hook

  claim if @lines.has(id) { @state(id) == next and @inbox(id).size == 0 }
  claim @has_dropped_out(old self, id, now) and @keeps_inboxes(old self, id)
  claim @keeps_times(old self, (old self).far_end(id))

  if @state(id) is :ringing(caller) { @move_on(caller, now) }
  @leave_call(id, next)
}

fn Switchboard.leave_call(edit self, id: LineId, next: State) {
  proved require next is :on_hook | :off_hook | :unanswered

  claim if @lines.has(id) { @state(id) == next and @inbox(id).size == 0 }
  claim @has_left_call(old self, id) and @keeps_inboxes(old self, id)
  claim if (old self).state(id) is not :calling(_) | :ringing(_) { identical(@hunts, old @hunts) }
  claim every other: LineId { @last_rung(other) == (old self).last_rung(other) }

  line = @lines.get(id) else return
  match line.state {
    :calling(to) => {
      @lines[to].miss_call()
      @hunts.swap_remove(id)
    }
    :ringing(from) => {
      @lines[from].state = :off_hook
      @lines[id].miss_call()
      @hunts.swap_remove(from)
    }
    :talking(to, speed) => @lines[to].state = :ending(speed)
    :on_hook | :off_hook | :unanswered | :ending(_) => {}
  }

  @lines[id].state = next
  @lines[id].inbox = []
}
