// S30, which hangs up a call that has gone quiet.
part of switchboard

// What S30 counts in.
pub const quiet_unit = 10s

// ## The quiet time

// Whether each other line that's in a call was in it before, with the same S30 and quiet time.
spec fn Switchboard.keeps_quiet_times(
  self,
  before: Switchboard,
  end: LineId?,
  far_end: LineId?,
) -> Bool {
  every id, line in @lines {
    if line.state is :talking(_, _) and id != end and id != far_end {
      before.lines.get(id) is some(was)
        and was.state == line.state
        and was.quiet_limit == line.quiet_limit
        and was.quiet_since == line.quiet_since
    }
  }
}

// Starts this end's quiet time, as its modem says CONNECT.
pub fn Switchboard.start_quiet_time(edit self, id: LineId, limit: u8, now: MonotonicTime) {
  claim if @lines.get(id) is some(line) { line.quiet_limit == limit and line.quiet_since == now }
  claim @keeps_quiet_times(old self, id, none) and @keeps_inboxes(old self, none)

  edit line = @lines.get(id) else return
  line.quiet_limit = limit
  line.quiet_since = now
}

// Whether the quiet time has started again at both ends of this line's call, and at no others.
spec fn Switchboard.has_noted_data(
  self,
  before: Switchboard,
  id: LineId,
  now: MonotonicTime,
) -> Bool {
  every end, line in @lines {
    before.lines.get(end) is some(was)
      and line.quiet_limit == was.quiet_limit
      and line.quiet_since
        == if line.state is :talking(to, _) and (end == id or to == id) {
          now
        } else {
          was.quiet_since
        }
  }
}

// Starts the quiet time again at both ends of this line's call.
fn Switchboard.note_data(edit self, id: LineId, now: MonotonicTime) {
  claim @has_noted_data(old self, id, now) and @keeps_inboxes(old self, none)

  :talking(to, _) = @state(id) else return
  @lines[id].quiet_since = now
  @lines[to].quiet_since = now
}

// ## When it runs out

// Whether a line is in a call that by `time` has been quiet for as long as its S30 says.
pub spec fn Switchboard.is_too_quiet(self, id: LineId, time: MonotonicTime) -> Bool {
  @lines.get(id) is some(line)
    and line.state is :talking(_, _)
    and line.quiet_limit > 0
    and time - line.quiet_since >= 10s * Int(line.quiet_limit)
}

// How long its S30 lets its call stay quiet, if it has a call and a limit.
fn Line.max_quiet(self) -> Duration? {
  if @state is not :talking(_, _) or @quiet_limit == 0 { return none }
  quiet_unit * Int(@quiet_limit)
}

fn Line.quiet_deadline(self) -> MonotonicTime? { @quiet_since + (try @max_quiet()) }

fn Line.has_run_out(self, time: MonotonicTime) -> Bool {
  @max_quiet() is some(limit) and time - @quiet_since >= limit
}

pub fn Switchboard.first_quiet_deadline(self) -> MonotonicTime? {
  // No S30 runs out before it.
  claim every id: LineId {
    every time: MonotonicTime {
      if @is_too_quiet(id, time) { result is some(deadline) and deadline <= time }
    }
  }

  try @lines.filter_map((_, line) => line.quiet_deadline()).min()
}

// The lines whose S30 had run out by `time`.
pub fn Switchboard.quiet_lines(self, time: MonotonicTime) -> List<LineId> {
  claim every id: LineId { result.has(id) == @is_too_quiet(id, time) }

  @lines.keys().filter(id => @lines[id].has_run_out(time))
}

// ## Waiting for the modems (see progress.stet)

spec fn Switchboard.report(self, id: LineId) -> ProgressReport {
  @lines.get(id)?.report else :wait_for_me
}

pub fn Switchboard.note_report(edit self, id: LineId, report: ProgressReport) {
  claim every other: LineId {
    @report(other) == if other == id and @lines.has(id) { report } else { (old self).report(other) }
  }

  claim @keeps_inboxes(old self, none)

  if edit @lines.get(id) is some(line) { line.report = report }
}

pub fn Switchboard.request_report(edit self, id: LineId) {
  claim @keeps_inboxes(old self, none)

  // A modem only looks for a change in the count, so it may wrap.
  if edit @lines.get(id) is some(line) { line.report_requests +%= 1 }
}

pub fn Switchboard.report_requests(self, id: LineId) -> u64 {
  @lines.get(id)?.report_requests else 0
}

// Whether a line's S30 has run out, by a time that the modems at both ends have caught up to.
pub spec fn Switchboard.is_known_quiet(self, id: LineId, time: MonotonicTime) -> Bool {
  @is_too_quiet(id, time)
    and @state(id) is :talking(to, _)
    and @is_confirmed_by(id, id)
    and @is_confirmed_by(id, to)
}

// Whether the modem at this end has caught up to when a line's S30 ran out, or isn't waited for.
spec fn Switchboard.is_confirmed_by(self, id: LineId, end: LineId) -> Bool {
  @report(end) is :dont_wait_for_me
    or (@report(end) is :caught_up(until) and @is_too_quiet(id, until))
}

// Whether its S30 has run out, as far as one of its call's modems can tell.
fn Line.has_run_out_by(self, report: ProgressReport, time: MonotonicTime) -> Bool {
  match report {
    :wait_for_me => false
    :caught_up(until) => @has_run_out(min(time, until))
    :dont_wait_for_me => @has_run_out(time)
  }
}

// Hangs up this line's call if its S30 had run out by `time`, and both modems have caught up to
// that. Both ends are told NO CARRIER, so each first receives what it was sent, as if the other had
// hung up.
pub fn Switchboard.end_if_quiet(edit self, id: LineId, time: MonotonicTime) {
  // **Quiet calls.** One that has been quiet for that long is hung up, and no other.
  claim if (old self).is_known_quiet(id, time) {
    (old self).state(id) is :talking(_, speed)
      and @state(id) == :ending(speed)
      and @has_left_call(old self, id)
  } else {
    identical(self, old self)
  }

  // Neither end loses what it was sent.
  claim @keeps_inboxes(old self, none)

  :talking(to, speed) = @state(id) else return
  reports = [@lines[id].report, @lines[to].report]
  if not reports.all(report => @lines[id].has_run_out_by(report, time)) { return }
  @lines[id].state = :ending(speed)
  @lines[to].state = :ending(speed)
}
