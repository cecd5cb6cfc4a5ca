// The lines of all the connected machines, and the calls between them. It's edited in place, where
// a panic would end the whole server, so it's proved not to.
must not panic

import ./numbers { line_count, Destination, HuntRings, LineId, Number }
import ./progress { ProgressReport }
import ./speeds { Offer, Speed }

// A modem stops reading from its machine while this many of its bytes are on their way.
const max_backlog = 64 << 10

pub const ring_interval = 6s

// What S30 counts in.
pub const quiet_unit = 10s

// A line is free only when it's on the hook. It's `:ending` from when the far end or S30 hangs up
// until its own modem has been told, and `:unanswered` from when its hunt runs out of time until
// then.
pub type State =
  | on_hook
  | off_hook
  | calling(to: LineId)
  | unanswered
  | ringing(from: LineId)
  | talking(to: LineId, speed: Speed)
  | ending(speed: Speed)

// `group` is the claimed number that the line answers to, besides its own. `offer` is the speeds
// that it allowed when it last dialed.
data Line {
  group: Number? = none,
  state: State = :on_hook,
  offer: Offer = Offer {},
  inbox: List<u8> = [],  // what the far end has sent, and this one has yet to receive
  last_rung: MonotonicTime = MonotonicTime.distant_past(),
  misses: Int = 0,  // the calls that have stopped ringing it, since one last connected
  quiet_limit: u8 = 0,  // S30 at this call's last CONNECT, or 0 until its modem has said one
  quiet_since: MonotonicTime = MonotonicTime.distant_past(),  // then, or the call's last data since
  report: ProgressReport = :wait_for_me,  // its modem's latest
  report_requests: u64 = 0,  // how often S30 has asked for one
}

// How many rings a call gives each line, and when its caller stops waiting.
pub data Patience { rings: HuntRings = 0, ends: MonotonicTime = MonotonicTime.distant_future() }

fn Patience.due(self, first_ring: MonotonicTime) -> MonotonicTime {
  first_ring + ring_interval * @rings
}

// A call that's ringing one of a group's lines, and may move on to the others.
data Hunt {
  number: Number,
  patience: Patience,
  tried: Set<LineId>,  // the lines that it has rung, including the one that's ringing
  due: MonotonicTime,  // when it next looks for a line
}

pub type Switchboard {
  lines: Map<LineId, Line> = Map(),
  hunts: Map<LineId, Hunt> = Map(),  // by the caller's line
  newest: LineId = 0,
}
  // A call has two different ends, and each knows only the other. Both have the same speed.
  claim every id, line in @lines {
    match line.state {
      :on_hook | :off_hook | :unanswered | :ending(_) => true
      :calling(to) => to != id and @lines.get(to)?.state == :ringing(id)
      :ringing(from) => from != id and @lines.get(from)?.state == :calling(id)
      :talking(to, speed) => to != id and @lines.get(to)?.state == :talking(id, speed)
    }
  }
  // No bytes outlast their call, so none can turn up in the next.
  claim every _, line in @lines {
    line.inbox.is_empty() or line.state is :talking(_, _) | :ending(_)
  }
  // A hunt ends with its ringing, and counts the line that's ringing as tried.
  claim every caller, hunt in @hunts { @state(caller) is :calling(to) and hunt.tried.has(to) }
  // **Hunting.** Until then it keeps its number and its settings, and forgets no line it has rung.
  claim every method { @keeps_hunts(old self) }
  // Only these change when a call is due, and each changes just one call's time.
  claim every method except [dial, unplug, answer, pick_up, move_if_due, move_on, drop_out] {
    @keeps_times(old self, none)
  }
  // After the dial, a call only begins to ring a free line of that number, which it hasn't tried.
  claim every method except [dial, ring] {
    every id: LineId {
      if @state(id) is :ringing(caller) {
        (old self).state(id) == :ringing(caller) or (old self).may_move_to(caller, id)
      }
    }
  }
  // Each line knows its misses, and when a call last began to ring it.
  claim every method { @counts_misses(old self) }
  claim every method {
    every id, line in @lines {
      if (old @lines).get(id) is some(was) and was.last_rung != line.last_rung {
        line.state is :ringing(_) and was.state is :on_hook
      }
    }
  }
  // **Quiet calls.** Only these change a call's S30 or its quiet time, and each says exactly how.
  claim every method except [answer, start_quiet_time, send, receive, note_data] {
    @keeps_quiet_times(old self, none, none)
  }
  // Only these change which lines a number has.
  claim every method except [plug_in, unplug, join_group] { @keeps_numbers(old self, none) }
  // Only these take or free a line, and each says exactly which.
  claim every method except [
    plug_in,
    unplug,
    dial,
    answer,
    lose_carrier,
    hang_up,
    pick_up,
    ring,
    move_if_due,
    move_on,
    drop_out,
    leave_call,
    end_if_quiet,
  ] { @keeps_states(old self, none, none) }

pub fn Switchboard.new() -> Switchboard { Switchboard {} }

// A line that isn't plugged in can't be rung, like one that's off the hook.
pub fn Switchboard.state(self, id: LineId) -> State { @lines.get(id)?.state else :off_hook }

pub fn Switchboard.last_rung(self, id: LineId) -> MonotonicTime? { @lines.get(id)?.last_rung }

pub fn Switchboard.far_end(self, id: LineId) -> LineId? {
  match @state(id) {
    :calling(other) | :ringing(other) | :talking(other, _) => other
    :on_hook | :off_hook | :unanswered | :ending(_) => none
  }
}

spec fn Switchboard.inbox(self, id: LineId) -> [u8] {
  if @lines.has(id) { @lines[id].inbox } else { [] }
}

spec fn Switchboard.keeps_inboxes(self, before: Switchboard, apart_from: LineId?) -> Bool {
  every id: LineId { id == apart_from or @inbox(id) == before.inbox(id) }
}

spec fn Switchboard.keeps_states(
  self,
  before: Switchboard,
  end: LineId?,
  far_end: LineId?,
) -> Bool {
  every id: LineId { id == end or id == far_end or @state(id) == before.state(id) }
}

spec fn Switchboard.is_in(self, id: LineId, destination: Destination) -> Bool {
  @lines.has(id)
    and (destination == :line(id) or (destination is :group(number) and @lines[id].group == number))
}

spec fn Switchboard.keeps_numbers(self, before: Switchboard, apart_from: LineId?) -> Bool {
  every id: LineId {
    id == apart_from
      or (@lines.has(id) == before.lines.has(id)
        and @lines.get(id)?.group == before.lines.get(id)?.group)
  }
}

// Whether the rest of the board is as it should be once this line has left its call, if it had one.
// A line that it was ringing is free, and one that was calling it is left off the hook.
spec fn Switchboard.has_left_call(self, before: Switchboard, id: LineId) -> Bool {
  match before.state(id) {
    :calling(to) => @state(to) is :on_hook and @keeps_states(before, id, to)
    :ringing(from) => @state(from) is :off_hook and @keeps_states(before, id, from)
    :talking(to, speed) => @state(to) == :ending(speed) and @keeps_states(before, id, to)
    :on_hook | :off_hook | :unanswered | :ending(_) => @keeps_states(before, id, none)
  }
}

spec fn Switchboard.keeps_hunts(self, before: Switchboard) -> Bool {
  every caller: LineId {
    if before.state(caller) is :calling(_) and @state(caller) is :calling(_) {
      @hunts.get(caller)?.number == before.hunts.get(caller)?.number
        and @hunts.get(caller)?.patience == before.hunts.get(caller)?.patience
        and every id: LineId {
          if before.has_tried(caller, id) and @lines.has(id) { @has_tried(caller, id) }
        }
    }
  }
}

spec fn Switchboard.keeps_times(self, before: Switchboard, apart_from: LineId?) -> Bool {
  every caller, hunt in @hunts {
    caller == apart_from or before.hunts.get(caller)?.due == hunt.due
  }
}

spec fn Switchboard.has_tried(self, caller: LineId, id: LineId) -> Bool {
  @hunts.get(caller) is some(hunt) and hunt.tried.has(id)
}

spec fn Switchboard.may_move_to(self, caller: LineId, id: LineId) -> Bool {
  @hunts.get(caller) is some(hunt)
    and @is_in(id, :group(hunt.number))
    and @state(id) is :on_hook
    and not hunt.tried.has(id)
}

spec fn Switchboard.has_next_line(self, caller: LineId) -> Bool {
  any id, _ in @lines { @may_move_to(caller, id) }
}

// Whether one line was rung longer ago than another, with a tie going to the lower number.
spec fn Switchboard.comes_before(self, id: LineId, other: LineId) -> Bool {
  @lines.get(id) is some(first)
    and @lines.get(other) is some(second)
    and (first.last_rung < second.last_rung or (first.last_rung == second.last_rung and id < other))
}

// Whether a call is now ringing what was its next line, which has 6n seconds. No line has changed
// but those two and the one that it left.
spec fn Switchboard.has_moved(
  self,
  before: Switchboard,
  caller: LineId,
  now: MonotonicTime,
) -> Bool {
  @state(caller) is :calling(next)
    and before.may_move_to(caller, next)
    and @last_rung(next) == now
    and @is_timing(caller, now)
    and every id: LineId {
      not (before.may_move_to(caller, id) and before.comes_before(id, next))
        and (id == caller
          or id == next
          or before.state(caller) == :calling(id)
          or @state(id) == before.state(id))
    }
}

spec fn Switchboard.is_timing(self, caller: LineId, since: MonotonicTime) -> Bool {
  @hunts.get(caller) is some(hunt) and hunt.due == since + 6s * hunt.patience.rings
}

// Whether a call that hunts has done as it should when it's time to move.
spec fn Switchboard.has_tried_to_move(
  self,
  before: Switchboard,
  caller: LineId,
  now: MonotonicTime,
) -> Bool {
  before.hunts.get(caller) is some(hunt)
    and before.state(caller) is :calling(left)
    and if now >= hunt.patience.ends {
      @state(caller) is :unanswered and @has_left_call(before, caller)
    } else if before.has_next_line(caller) {
      @has_moved(before, caller, now) and @state(left) is :on_hook
    } else {
      @keeps_states(before, none, none) and @hunts.get(caller)?.due == now + 6s
    }
}

// Like `has_left_call`, but a hunt that was ringing this line moves on if it can.
spec fn Switchboard.has_dropped_out(
  self,
  before: Switchboard,
  id: LineId,
  now: MonotonicTime,
) -> Bool {
  if before.state(id) is :ringing(caller) and before.hunts.get(caller) is some(hunt) {
    if now >= hunt.patience.ends {
      @state(caller) is :unanswered and @keeps_states(before, id, caller)
    } else if before.has_next_line(caller) {
      @has_moved(before, caller, now)
    } else {
      @has_left_call(before, id)
    }
  } else {
    @has_left_call(before, id)
  }
}

// A line starts with no misses. It gets one when a call stops ringing it without connecting, and
// has none again once any call connects.
spec fn Switchboard.counts_misses(self, before: Switchboard) -> Bool {
  every id, line in @lines {
    line.misses == match before.lines.get(id) {
      none => 0
      some(was) => if line.state is :talking(_, _) and was.state != line.state {
        0
      } else if was.state is :ringing(_) and was.state != line.state {
        min(was.misses + 1, Int.max_value())
      } else {
        was.misses
      }
    }
  }
}

// Whether a line is in a call that by `time` has been quiet for as long as its S30 says.
pub spec fn Switchboard.is_too_quiet(self, id: LineId, time: MonotonicTime) -> Bool {
  @lines.get(id) is some(line)
    and line.state is :talking(_, _)
    and line.quiet_limit > 0
    and time - line.quiet_since >= 10s * Int(line.quiet_limit)
}

// Whether it has, by a time that the modems at both ends have caught up to.
pub spec fn Switchboard.is_known_quiet(self, id: LineId, time: MonotonicTime) -> Bool {
  @is_too_quiet(id, time)
    and @state(id) is :talking(to, _)
    and @is_confirmed_by(id, id)
    and @is_confirmed_by(id, to)
}

// Whether the modem at this end has caught up to when a line's S30 ran out, or isn't waited for.
spec fn Switchboard.is_confirmed_by(self, id: LineId, end: LineId) -> Bool {
  @report(end) is :dont_wait_for_me
    or (@report(end) is :caught_up(until) and @is_too_quiet(id, until))
}

spec fn Switchboard.report(self, id: LineId) -> ProgressReport {
  @lines.get(id)?.report else :wait_for_me
}

// Whether each other line that's in a call was in it before, with the same S30 and quiet time.
spec fn Switchboard.keeps_quiet_times(
  self,
  before: Switchboard,
  end: LineId?,
  far_end: LineId?,
) -> Bool {
  every id, line in @lines {
    if line.state is :talking(_, _) and id != end and id != far_end {
      before.lines.get(id) is some(was)
        and was.state == line.state
        and was.quiet_limit == line.quiet_limit
        and was.quiet_since == line.quiet_since
    }
  }
}

// Whether the quiet time has started again at both ends of this line's call, and at no others.
spec fn Switchboard.has_noted_data(
  self,
  before: Switchboard,
  id: LineId,
  now: MonotonicTime,
) -> Bool {
  every end, line in @lines {
    before.lines.get(end) is some(was)
      and line.quiet_limit == was.quiet_limit
      and line.quiet_since
        == if line.state is :talking(to, _) and (end == id or to == id) {
          now
        } else {
          was.quiet_since
        }
  }
}

// ## Lines

// Returns a new line, or none if they're all in use. Ids are given out in rotation, so that a call
// for a machine that has just left doesn't ring a stranger.
pub fn Switchboard.plug_in(edit self) -> LineId? {
  // Nobody is given a line that's in use.
  claim if result is some(id) { not (old @lines).has(id) and @lines.has(id) }

  // It's free, and doesn't get the calls of a board that had it before.
  claim if result is some(id) { @state(id) is :on_hook and @lines[id].group is none }
  claim @keeps_states(old self, result, none) and @keeps_numbers(old self, result)
  claim @keeps_inboxes(old self, none)

  for step in 1..=line_count {
    id: LineId = (@newest + step) % line_count
    if @lines.has(id) { continue }
    @lines[id] = Line {}
    @newest = id
    return id
  }

  none
}

pub fn Switchboard.unplug(edit self, id: LineId, now: MonotonicTime) {
  // The line is gone, so it can't be rung or make its number busy.
  claim not @lines.has(id) and @has_dropped_out(old self, id, now)
  claim @keeps_times(old self, (old self).far_end(id))
  claim @keeps_inboxes(old self, id) and @keeps_numbers(old self, id)

  @drop_out(id, :off_hook, now)

  // No other line knows this one now, so removing it leaves every call whole.
  prove every other: LineId { @far_end(other) != id }
  @lines.swap_remove(id)

  // The next machine to get this id has a line that no call has rung.
  for _, edit hunt in @hunts { hunt.tried.swap_remove(id) }
}

pub fn Switchboard.join_group(edit self, id: LineId, number: Number) {
  // The line gets this number's calls, and no longer any other group's.
  claim every group: Number {
    @is_in(id, :group(group)) == ((old @lines).has(id) and group == number)
  }

  claim @lines.has(id) == (old @lines).has(id)
  claim @keeps_inboxes(old self, none) and @keeps_numbers(old self, id)

  if edit @lines.get(id) is some(line) { line.group = number }
}

// What a board is shown of one of its lines.
pub data Row { line: LineId, state: State, misses: Int }

pub fn Switchboard.list_lines(self, number: Number) -> List<Row> {
  // It shows all of this number's lines as they are, and no other's.
  claim every row in result {
    @is_in(row.line, :group(number))
      and row.state == @state(row.line)
      and row.misses == @lines[row.line].misses
  }

  claim every id, _ in @lines {
    if @is_in(id, :group(number)) {
      any row in result { row.line == id }
    }
  }

  ids = @lines.keys().filter(id => @lines[id].group == number)
  ids.sorted().map(id => Row { line: id, state: @lines[id].state, misses: @lines[id].misses })
}

// ## Dialing

// `:no_dial_tone` means that the caller's line is ringing or in a call already.
pub type Dialed = rings(LineId) | busy | no_lines | no_dial_tone

fn Line.answers_to(self, id: LineId, destination: Destination) -> Bool {
  match destination {
    :line(wanted) => id == wanted
    :group(number) => @group == number
  }
}

// Picks the free line that was rung longest ago, so that a machine which has stopped answering
// doesn't get every call.
fn Switchboard.hunt(self, caller: LineId, destination: Destination, tried: Set<LineId>) -> Dialed {
  claim result is not :no_dial_tone
  claim (result is :no_lines) == every id, _ in @lines { not @is_in(id, destination) }
  claim if result is :rings(id) {
    @is_in(id, destination) and id != caller and @state(id) is :on_hook and not tried.has(id)
  }

  claim every id: LineId {
    if @is_in(id, destination) and id != caller and @state(id) is :on_hook and not tried.has(id) {
      result is :rings(picked) and not @comes_before(id, picked)
    }
  }

  lines = @lines.keys().filter(id => @lines[id].answers_to(id, destination))
  if lines.is_empty() { return :no_lines }
  free = lines.filter(id => id != caller and @lines[id].state is :on_hook and not tried.has(id))
  :rings(free.min_by(id => (@lines[id].last_rung, id)) else return :busy)
}

pub fn Switchboard.dial(
  edit self,
  caller: LineId,
  destination: Destination,
  offer: Offer,
  now: MonotonicTime,
  patience: Patience = Patience {},
) -> Dialed {
  spec before = old self

  // **Busy.** A caller hears busy only if the number has lines, and every one of them is taken.
  claim if result is :busy {
    (any id, _ in before.lines { before.is_in(id, destination) })
      and every id, line in before.lines {
        if before.is_in(id, destination) { id == caller or line.state is not :on_hook }
      }
  }

  // Nor is a call turned away in other words, unless there's no line to ring or to ring from.
  claim if result is :no_lines {
    every id, _ in before.lines { not before.is_in(id, destination) }
  }

  claim (result is :no_dial_tone)
    == not (before.lines.has(caller) and before.state(caller) is :on_hook | :off_hook)

  // The line that rings is one of that number's, and it was free. No other line is disturbed.
  claim if result is :rings(id) {
    before.is_in(id, destination)
      and before.state(id) is :on_hook
      and @state(id) == :ringing(caller)
      and @lines[caller].offer == offer
  }

  claim every other: LineId {
    other == caller or result == :rings(other) or @lines.get(other) == before.lines.get(other)
  }

  // It's the free one that was rung longest ago.
  claim if result is :rings(picked) {
    @last_rung(picked) == now and every id: LineId {
      if before.is_in(id, destination) and id != caller and before.state(id) is :on_hook {
        not before.comes_before(id, picked)
      }
    }
  }

  // It hunts only among a group's lines, and only if their setting isn't 0.
  claim if result is :rings(_) {
    if destination is :group(number) and patience.rings > 0 {
      @hunts.get(caller) is some(hunt)
        and hunt.number == number
        and hunt.patience == patience
        and @is_timing(caller, now)
        and every id: LineId { hunt.tried.has(id) == (result == :rings(id)) }
    } else {
      not @hunts.has(caller)
    }
  }

  // A call that's turned away takes no line, not even the caller's.
  claim if result is not :rings(_) { identical(self, before) }

  claim @keeps_inboxes(before, none) and @keeps_times(before, caller)

  if not @lines.has(caller) or @state(caller) is not :on_hook | :off_hook { return :no_dial_tone }
  dialed = @hunt(caller, destination, Set())
  if dialed is :rings(callee) {
    @lines[caller].offer = offer
    @ring(caller, callee, now)
    if destination is :group(number) and patience.rings > 0 {
      @hunts[caller] = Hunt { number, patience, tried: Set.of([callee]), due: patience.due(now) }
    }
  }

  dialed
}

// Has a call begin to ring a free line.
fn Switchboard.ring(edit self, caller: LineId, callee: LineId, now: MonotonicTime) {
  proved require @lines.has(caller) and @state(caller) is :on_hook | :off_hook | :calling(_)
  proved require callee != caller and @state(callee) is :on_hook
  proved require if @hunts.has(caller) { @has_tried(caller, callee) }

  claim @state(caller) == :calling(callee) and @last_rung(callee) == now
  claim @keeps_inboxes(old self, none) and identical(@hunts, old @hunts)
  claim every id: LineId {
    if (old self).state(caller) == :calling(id) {
      @state(id) is :on_hook
    } else {
      id == caller or id == callee or @state(id) == (old self).state(id)
    }
  }

  if @state(caller) is :calling(previous) { @lines[previous].miss_call() }
  @lines[caller].state = :calling(callee)
  @lines[callee].state = :ringing(caller)
  @lines[callee].last_rung = now
}

// Answers a line that's ringing, and returns the call's speed. If the two ends have no speed in
// common, the call moves on or is over.
pub fn Switchboard.answer(edit self, id: LineId, offer: Offer, now: MonotonicTime) -> Speed? {
  spec before = old self

  claim if before.state(id) is :ringing(caller) {
    result == speeds.agree(before.lines[caller].offer, offer) and match result {
      some(speed) => @state(id) == :talking(caller, speed) and @keeps_states(before, id, caller)
      none => @state(id) is :on_hook and @has_dropped_out(before, id, now)
    }
  } else {
    result is none and identical(self, before)
  }

  // No S30 from an earlier call counts in this one.
  claim if result is not none and before.state(id) is :ringing(caller) {
    @lines[id].quiet_limit == 0
      and @lines[caller].quiet_limit == 0
      and @keeps_quiet_times(before, id, caller)
  } else {
    @keeps_quiet_times(before, none, none)
  }

  claim @keeps_inboxes(before, none) and @keeps_times(before, before.far_end(id))

  :ringing(caller) = @state(id) else return none
  speed = speeds.agree(@lines[caller].offer, offer) else {
    @drop_out(id, :on_hook, now)
    return none
  }

  @lines[caller].connect(id, speed)
  @lines[id].connect(caller, speed)
  @hunts.swap_remove(caller)
  speed
}

fn Line.connect(edit self, to: LineId, speed: Speed) {
  @state = :talking(to, speed)
  @misses = 0
  @quiet_limit = 0
}

// Frees a line whose call has stopped ringing it without connecting.
fn Line.miss_call(edit self) {
  @state = :on_hook
  @misses = @misses.saturating_add(1)  // No line lasts for 2^63 calls, but this mustn't panic.
}

// ## Moving on

// The caller whose hunt is due first, and when that is.
pub fn Switchboard.first_due(self) -> (LineId, MonotonicTime)? {
  claim every _, hunt in @hunts { result is some((_, due)) and due <= hunt.due }
  claim if result is some((caller, due)) { @hunts.get(caller)?.due == due }

  try @hunts.map((caller, hunt) => (caller, hunt.due)).min_by(it => it.1)
}

// Moves a call on, if it's time to.
pub fn Switchboard.move_if_due(edit self, caller: LineId, now: MonotonicTime) {
  // **Moving on.** Once it's time, a call moves if it has a next line, and until then it doesn't.
  claim if (old @hunts).get(caller) is some(was) and (now >= was.due or now >= was.patience.ends) {
    @has_tried_to_move(old self, caller, now)
  } else {
    identical(self, old self)
  }

  claim @keeps_inboxes(old self, none) and @keeps_times(old self, caller)

  hunt = @hunts.get(caller) else return
  if now >= min(hunt.due, hunt.patience.ends) { @move_on(caller, now) }
}

// Moves a call that hunts to its next line, if it has one and its caller is still waiting.
fn Switchboard.move_on(edit self, caller: LineId, now: MonotonicTime) {
  claim if (old @hunts).has(caller) {
    @has_tried_to_move(old self, caller, now)
  } else {
    identical(self, old self)
  }

  claim @keeps_inboxes(old self, none) and @keeps_times(old self, caller)

  hunt = @hunts.get(caller) else return
  if now >= hunt.patience.ends {
    @leave_call(caller, :unanswered)
  } else if @hunt(caller, :group(hunt.number), hunt.tried) is :rings(next) {
    @hunts[caller].due = hunt.patience.due(now)
    @hunts[caller].tried.add(next)
    @ring(caller, next, now)
  } else {
    @hunts[caller].due = now + ring_interval
  }
}

// ## Carrying bytes

// How many more bytes a line should send for now. Outside a call there's always room.
pub fn Switchboard.room(self, id: LineId) -> Size {
  // A machine is held back exactly when it's 64 KB ahead.
  claim if @state(id) is :talking(to, _) {
    result == max(65_536 - @inbox(to).size, 0)
  } else {
    result > 0
  }

  :talking(to, _) = @state(id) else return max_backlog
  max(max_backlog - @lines[to].inbox.size, 0)
}

pub fn Switchboard.has_bytes(self, id: LineId) -> Bool {
  @lines.get(id) is some(line) and not line.inbox.is_empty()
}

// This takes all the bytes, even if there isn't room. If the far end has hung up, they go nowhere.
// The call stops being quiet even if there are none, as when a modem holds back escape keys.
pub fn Switchboard.send(edit self, id: LineId, bytes: [u8], now: MonotonicTime) {
  // The bytes join the end of the far end's inbox, and nobody else's.
  claim if (old self).state(id) is :talking(to, _) {
    @inbox(to) == (old self).inbox(to) + bytes and @keeps_inboxes(old self, to)
  } else {
    @keeps_inboxes(old self, none)
  }

  claim @has_noted_data(old self, id, now)

  if @state(id) is :talking(to, _) { @lines[to].inbox.extend(bytes) }
  @note_data(id, now)
}

pub fn Switchboard.receive(edit self, id: LineId, max_size: Size, now: MonotonicTime) -> List<u8> {
  // Bytes leave an inbox once each, oldest first.
  claim (old self).inbox(id) == result + @inbox(id) and @keeps_inboxes(old self, id)
  claim result.size == min(max_size, (old self).inbox(id).size)
  claim if result == [] {
    @keeps_quiet_times(old self, none, none)
  } else {
    @has_noted_data(old self, id, now)
  }

  edit line = @lines.get(id) else return []
  bytes = copy line.inbox.first_items(max_size)
  line.inbox.remove_range(0, bytes.size)
  if not bytes.is_empty() { @note_data(id, now) }
  bytes
}

// ## Timing a quiet call

// Starts this end's quiet time, as its modem says CONNECT.
pub fn Switchboard.start_quiet_time(edit self, id: LineId, limit: u8, now: MonotonicTime) {
  claim if @lines.get(id) is some(line) { line.quiet_limit == limit and line.quiet_since == now }
  claim @keeps_quiet_times(old self, id, none) and @keeps_inboxes(old self, none)

  edit line = @lines.get(id) else return
  line.quiet_limit = limit
  line.quiet_since = now
}

// Starts the quiet time again at both ends of this line's call.
fn Switchboard.note_data(edit self, id: LineId, now: MonotonicTime) {
  claim @has_noted_data(old self, id, now) and @keeps_inboxes(old self, none)

  :talking(to, _) = @state(id) else return
  @lines[id].quiet_since = now
  @lines[to].quiet_since = now
}

// How long its S30 lets its call stay quiet, if it has a call and a limit.
fn Line.max_quiet(self) -> Duration? {
  if @state is not :talking(_, _) or @quiet_limit == 0 { return none }
  quiet_unit * Int(@quiet_limit)
}

fn Line.quiet_deadline(self) -> MonotonicTime? { @quiet_since + (try @max_quiet()) }

fn Line.has_run_out(self, time: MonotonicTime) -> Bool {
  @max_quiet() is some(limit) and time - @quiet_since >= limit
}

// Whether it has as far as one of its call's modems can tell.
fn Line.has_run_out_by(self, report: ProgressReport, time: MonotonicTime) -> Bool {
  match report {
    :wait_for_me => false
    :caught_up(until) => @has_run_out(min(time, until))
    :dont_wait_for_me => @has_run_out(time)
  }
}

pub fn Switchboard.first_quiet_deadline(self) -> MonotonicTime? {
  // No S30 runs out before it.
  claim every id: LineId {
    every time: MonotonicTime {
      if @is_too_quiet(id, time) { result is some(deadline) and deadline <= time }
    }
  }

  try @lines.filter_map((_, line) => line.quiet_deadline()).min()
}

// The lines whose S30 had run out by `time`.
pub fn Switchboard.quiet_lines(self, time: MonotonicTime) -> List<LineId> {
  claim every id: LineId { result.has(id) == @is_too_quiet(id, time) }

  @lines.keys().filter(id => @lines[id].has_run_out(time))
}

pub fn Switchboard.note_report(edit self, id: LineId, report: ProgressReport) {
  claim every other: LineId {
    @report(other) == if other == id and @lines.has(id) { report } else { (old self).report(other) }
  }

  claim @keeps_inboxes(old self, none)

  if edit @lines.get(id) is some(line) { line.report = report }
}

pub fn Switchboard.request_report(edit self, id: LineId) {
  claim @keeps_inboxes(old self, none)

  // A modem only looks for a change in the count, so it may wrap.
  if edit @lines.get(id) is some(line) { line.report_requests +%= 1 }
}

pub fn Switchboard.report_requests(self, id: LineId) -> u64 {
  @lines.get(id)?.report_requests else 0
}

// Hangs up this line's call if its S30 had run out by `time`, and both modems have caught up to
// that. Both ends are told NO CARRIER, so each first receives what it was sent, as if the other had
// hung up.
pub fn Switchboard.end_if_quiet(edit self, id: LineId, time: MonotonicTime) {
  // **Quiet calls.** One that has been quiet for that long is hung up, and no other.
  claim if (old self).is_known_quiet(id, time) {
    (old self).state(id) is :talking(_, speed)
      and @state(id) == :ending(speed)
      and @has_left_call(old self, id)
  } else {
    identical(self, old self)
  }

  // Neither end loses what it was sent.
  claim @keeps_inboxes(old self, none)

  :talking(to, speed) = @state(id) else return
  reports = [@lines[id].report, @lines[to].report]
  if not reports.all(report => @lines[id].has_run_out_by(report, time)) { return }
  @lines[id].state = :ending(speed)
  @lines[to].state = :ending(speed)
}

// ## Ending a call

// Returns true, and frees the line, if it's time to tell its machine that its call is over.
pub fn Switchboard.lose_carrier(edit self, id: LineId) -> Bool {
  // **Hanging up.** That's only once the line has received all that was sent to it.
  claim result == ((old self).state(id) is :ending(_) and (old self).inbox(id).size == 0)
  claim if result {
    @state(id) is :on_hook and @keeps_states(old self, id, none)
  } else {
    identical(self, old self)
  }

  claim @keeps_inboxes(old self, none)

  if @state(id) is not :ending(_) or @has_bytes(id) { return false }
  @leave_call(id, :on_hook)
  true
}

// A line that's ringing is on the hook already, so it goes on ringing.
pub fn Switchboard.hang_up(edit self, id: LineId) {
  claim if @lines.has(id) and (old self).state(id) is not :ringing(_) {
    @state(id) is :on_hook and @has_left_call(old self, id)
  } else {
    identical(self, old self)
  }

  // The far end keeps what it was sent, and its line stays taken while it receives that.
  claim @keeps_inboxes(old self, id)

  if @state(id) is not :ringing(_) { @leave_call(id, :on_hook) }
}

// Takes a line off the hook without a carrier, which makes it busy and ends any ringing.
pub fn Switchboard.pick_up(edit self, id: LineId, now: MonotonicTime) {
  claim if (old self).state(id) is :on_hook | :ringing(_) {
    @state(id) is :off_hook and @has_dropped_out(old self, id, now)
  } else {
    identical(self, old self)
  }

  claim @keeps_inboxes(old self, none) and @keeps_times(old self, (old self).far_end(id))

  if @state(id) is :on_hook | :ringing(_) { @drop_out(id, :off_hook, now) }
}

// Takes a line out of its call. If that was ringing it, it moves on at once if it can.
fn Switchboard.drop_out(edit self, id: LineId, next: State, now: MonotonicTime) {
  proved require next is :on_hook | :off_hook

  claim if @lines.has(id) { @state(id) == next and @inbox(id).size == 0 }
  claim @has_dropped_out(old self, id, now) and @keeps_inboxes(old self, id)
  claim @keeps_times(old self, (old self).far_end(id))

  if @state(id) is :ringing(caller) { @move_on(caller, now) }
  @leave_call(id, next)
}

fn Switchboard.leave_call(edit self, id: LineId, next: State) {
  proved require next is :on_hook | :off_hook | :unanswered

  claim if @lines.has(id) { @state(id) == next and @inbox(id).size == 0 }
  claim @has_left_call(old self, id) and @keeps_inboxes(old self, id)
  claim if (old self).state(id) is not :calling(_) | :ringing(_) { identical(@hunts, old @hunts) }
  claim every other: LineId { @last_rung(other) == (old self).last_rung(other) }

  line = @lines.get(id) else return
  match line.state {
    :calling(to) => {
      @lines[to].miss_call()
      @hunts.swap_remove(id)
    }
    :ringing(from) => {
      @lines[from].state = :off_hook
      @lines[id].miss_call()
      @hunts.swap_remove(from)
    }
    :talking(to, speed) => @lines[to].state = :ending(speed)
    :on_hook | :off_hook | :unanswered | :ending(_) => {}
  }

  @lines[id].state = next
  @lines[id].inbox = []
}
