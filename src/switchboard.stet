// The lines of all the connected machines, and the calls between them. It's edited in place, where
// a panic would end the whole server, so it's proved not to. This file has the lines, and the rules
// that all of its parts keep.
must not panic

part switchboard_bytes, switchboard_dialing, switchboard_ending, switchboard_hunting
part switchboard_quiet

import ./numbers { line_count, Destination, HuntRings, LineId, Number }
import ./progress { ProgressReport }
import ./speeds { Offer, Speed }

// A line is free only when it's on the hook. It's `:ending` from when the far end or S30 hangs up
// until its own modem has been told, and `:unanswered` from when its hunt runs out of time until
// then.
pub type State =
  | on_hook
  | off_hook
  | calling(to: LineId)
  | unanswered
  | ringing(from: LineId)
  | talking(to: LineId, speed: Speed)
  | ending(speed: Speed)

// `group` is the claimed number that the line answers to, besides its own. `offer` is the speeds
// that it allowed when it last dialed.
data Line {
  group: Number? = none,
  state: State = :on_hook,
  offer: Offer = Offer {},
  inbox: List<u8> = [],  // what the far end has sent, and this one has yet to receive
  last_rung: MonotonicTime = MonotonicTime.distant_past(),
  misses: Int = 0,  // the calls that have stopped ringing it, since one last connected
  quiet_limit: u8 = 0,  // S30 at this call's last CONNECT, or 0 until its modem has said one
  quiet_since: MonotonicTime = MonotonicTime.distant_past(),  // then, or the call's last data since
  report: ProgressReport = :wait_for_me,  // its modem's latest
  report_requests: u64 = 0,  // how often S30 has asked for one
}

pub type Switchboard {
  lines: Map<LineId, Line> = Map(),
  hunts: Map<LineId, Hunt> = Map(),  // by the caller's line
  newest: LineId = 0,
}
  // A call has two different ends, and each knows only the other. Both have the same speed.
  claim every id, line in @lines {
    match line.state {
      :on_hook | :off_hook | :unanswered | :ending(_) => true
      :calling(to) => to != id and @lines.get(to)?.state == :ringing(id)
      :ringing(from) => from != id and @lines.get(from)?.state == :calling(id)
      :talking(to, speed) => to != id and @lines.get(to)?.state == :talking(id, speed)
    }
  }
  // No bytes outlast their call, so none can turn up in the next.
  claim every _, line in @lines {
    line.inbox.is_empty() or line.state is :talking(_, _) | :ending(_)
  }
  // A hunt ends with its ringing, and counts the line that's ringing as tried.
  claim every caller, hunt in @hunts { @state(caller) is :calling(to) and hunt.tried.has(to) }
  // **Hunting.** Until then it keeps its number and its settings, and forgets no line it has rung.
  claim every method { @keeps_hunts(old self) }
  // Only these change when a call is due, and each changes just one call's time.
  claim every method except [dial, unplug, answer, pick_up, move_if_due, move_on, drop_out] {
    @keeps_times(old self, none)
  }
  // After the dial, a call only begins to ring a free line of that number, which it hasn't tried.
  claim every method except [dial, ring] {
    every id: LineId {
      if @state(id) is :ringing(caller) {
        (old self).state(id) == :ringing(caller) or (old self).may_move_to(caller, id)
      }
    }
  }
  // Each line knows its misses, and when a call last began to ring it.
  claim every method { @counts_misses(old self) }
  claim every method {
    every id, line in @lines {
      if (old @lines).get(id) is some(was) and was.last_rung != line.last_rung {
        line.state is :ringing(_) and was.state is :on_hook
      }
    }
  }
  // **Quiet calls.** Only these change a call's S30 or its quiet time, and each says exactly how.
  claim every method except [answer, start_quiet_time, send, receive, note_data] {
    @keeps_quiet_times(old self, none, none)
  }
  // Only these change which lines a number has.
  claim every method except [plug_in, unplug, join_group] { @keeps_numbers(old self, none) }
  // Only these take or free a line, and each says exactly which.
  claim every method except [
    plug_in,
    unplug,
    dial,
    answer,
    lose_carrier,
    hang_up,
    pick_up,
    ring,
    move_if_due,
    move_on,
    drop_out,
    leave_call,
    end_if_quiet,
  ] { @keeps_states(old self, none, none) }

pub fn Switchboard.new() -> Switchboard { Switchboard {} }

// A line that isn't plugged in can't be rung, like one that's off the hook.
pub fn Switchboard.state(self, id: LineId) -> State { @lines.get(id)?.state else :off_hook }

pub fn Switchboard.last_rung(self, id: LineId) -> MonotonicTime? { @lines.get(id)?.last_rung }

pub fn Switchboard.far_end(self, id: LineId) -> LineId? {
  match @state(id) {
    :calling(other) | :ringing(other) | :talking(other, _) => other
    :on_hook | :off_hook | :unanswered | :ending(_) => none
  }
}

spec fn Switchboard.keeps_states(
  self,
  before: Switchboard,
  end: LineId?,
  far_end: LineId?,
) -> Bool {
  every id: LineId { id == end or id == far_end or @state(id) == before.state(id) }
}

// ## Lines

spec fn Switchboard.is_in(self, id: LineId, destination: Destination) -> Bool {
  @lines.has(id)
    and (destination == :line(id) or (destination is :group(number) and @lines[id].group == number))
}

spec fn Switchboard.keeps_numbers(self, before: Switchboard, apart_from: LineId?) -> Bool {
  every id: LineId {
    id == apart_from
      or (@lines.has(id) == before.lines.has(id)
        and @lines.get(id)?.group == before.lines.get(id)?.group)
  }
}

// Returns a new line, or none if they're all in use. Ids are given out in rotation, so that a call
// for a machine that has just left doesn't ring a stranger.
pub fn Switchboard.plug_in(edit self) -> LineId? {
  // Nobody is given a line that's in use.
  claim if result is some(id) { not (old @lines).has(id) and @lines.has(id) }

  // It's free, and doesn't get the calls of a board that had it before.
  claim if result is some(id) { @state(id) is :on_hook and @lines[id].group is none }
  claim @keeps_states(old self, result, none) and @keeps_numbers(old self, result)
  claim @keeps_inboxes(old self, none)

  for step in 1..=line_count {
    id: LineId = (@newest + step) % line_count
    if @lines.has(id) { continue }
    @lines[id] = Line {}
    @newest = id
    return id
  }

  none
}

pub fn Switchboard.unplug(edit self, id: LineId, now: MonotonicTime) {
  // The line is gone, so it can't be rung or make its number busy.
  claim not @lines.has(id) and @has_dropped_out(old self, id, now)
  claim @keeps_times(old self, (old self).far_end(id))
  claim @keeps_inboxes(old self, id) and @keeps_numbers(old self, id)

  @drop_out(id, :off_hook, now)

  // No other line knows this one now, so removing it leaves every call whole.
  prove every other: LineId { @far_end(other) != id }
  @lines.swap_remove(id)

  // The next machine to get this id has a line that no call has rung.
  for _, edit hunt in @hunts { hunt.tried.swap_remove(id) }
}

pub fn Switchboard.join_group(edit self, id: LineId, number: Number) {
  // The line gets this number's calls, and no longer any other group's.
  claim every group: Number {
    @is_in(id, :group(group)) == ((old @lines).has(id) and group == number)
  }

  claim @lines.has(id) == (old @lines).has(id)
  claim @keeps_inboxes(old self, none) and @keeps_numbers(old self, id)

  if edit @lines.get(id) is some(line) { line.group = number }
}

// What a board is shown of one of its lines.
pub data Row { line: LineId, state: State, misses: Int }

pub fn Switchboard.list_lines(self, number: Number) -> List<Row> {
  // It shows all of this number's lines as they are, and no other's.
  claim every row in result {
    @is_in(row.line, :group(number))
      and row.state == @state(row.line)
      and row.misses == @lines[row.line].misses
  }

  claim every id, _ in @lines {
    if @is_in(id, :group(number)) {
      any row in result { row.line == id }
    }
  }

  ids = @lines.keys().filter(id => @lines[id].group == number)
  ids.sorted().map(id => Row { line: id, state: @lines[id].state, misses: @lines[id].misses })
}
