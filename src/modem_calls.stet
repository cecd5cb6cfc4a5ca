// A modem's side of a call.
part of modem

// For this long after a dial command, a key doesn't give up the call. Nobody changes their mind
// that quickly, so it's more likely to be padding from a program.
const dial_grace = 125ms

// For this long after a call, S0 doesn't answer. The machine may still be sending for that call, or
// typing its key.
const answer_delay = 1s

type Call = idle | ringing(Ringing) | dialing(since: MonotonicTime) | connected(Link)

data Ringing {
  count: u8,
  next_ring: MonotonicTime,
  is_answer_due: Bool,  // whether S0 called for an answer at the last ring, which is still to come
}

// Whether something has changed on the line since the last `advance`.
pub fn Modem.has_news(self) -> Bool { Exchange.status(@line()) != @seen }

// When the modem next has something to do, if there's no news before then.
pub fn Modem.deadline(self) -> MonotonicTime {
  if @awaits_line_end() {
    min(@call_deadline(), @last_heard + line_end_time)
  } else {
    @call_deadline()
  }
}

fn Modem.call_deadline(self) -> MonotonicTime {
  match @call {
    :idle => MonotonicTime.distant_future()
    :ringing(ringing) if ringing.is_answer_due => min(ringing.next_ring, @answers_from)
    :ringing(ringing) => ringing.next_ring
    :dialing(since) => since + @carrier_wait()
    :connected(link) => link.deadline(@seen)
  }
}

fn Modem.carrier_wait(self) -> Duration { 1s * Int(@settings.register(profile.carrier_wait)) }

// What the claim's function has received, and then `goodbye` if the carrier was lost.
spec fn delivery(goodbye: [u8]) -> [u8] {
  if Exchange.lose_carrier returned true { received() + goodbye } else { received() }
}

// Catches up with the line and the clock.
pub fn Modem.advance(edit self) {
  spec no_carrier = results.format(:no_carrier, old @settings)

  // **Hanging up.** In a call, the machine is given all that's received and nothing else, until the
  // switchboard says that there's no more. NO CARRIER then comes after the last byte.
  claim if old @call is :connected(_) { @output == old @output + delivery(no_carrier) }
  claim @output.ends_with(delivery(no_carrier))
  claim if old @call is :connected(_) { Link.deliver called and Link.lose_carrier called }
  claim if old @call is :connected(_) and old @output == [] {
    Link.deliver(is_behind: false) called
  }

  // The modem doesn't end a call by itself until then, even one that has only just been answered.
  claim before Exchange.hang_up(_) {
    Exchange.lose_carrier returned true
      or (last Exchange.status returned status and status.state is not :talking(_, _) | :ending(_))
  }

  claim if old @call is :connected(_) and not Exchange.lose_carrier returned true {
    @call is :connected(_) and identical(@escape(), (old self).escape())
  }

  now = Clock.monotonic()
  @follow_line(now)
  @deliver(now)
  @seen = Exchange.status(@line())
}

fn Modem.follow_line(edit self, now: MonotonicTime) {
  claim if old @call is :connected(_) { identical(self, old self) }
  claim identical(@settings, old @settings)
  claim if (old self).locked_to() is some(number) { @locked_to() == number }

  // A move takes the place of a ring or an answer, even if this task runs before the exchange's.
  if Exchange.status(@line()).state is :ringing(caller) { Exchange.move_if_due(caller, now) }

  status = Exchange.status(@line())
  match (@call, status.state) {
    (:idle, :ringing(_)) => @ring(1, now)
    (:idle, _) => {}
    (:ringing(_), :ringing(_)) if status.last_rung != @seen.last_rung => @ring(1, now)
    (:ringing(ringing), :ringing(_)) if now >= ringing.next_ring => {
      @ring(ringing.count.saturating_add(1), now)  // S1 stops at 255.
    }
    (:ringing(_), :ringing(_)) => @answer_if_due()
    (:ringing(_), _) => @call = :idle
    (:dialing(_), :calling(_)) => if now >= @call_deadline() { @end_call(:no_answer) }
    (:dialing(_), :talking(_, speed) | :ending(speed)) => @report(@connect(speed))
    (:dialing(_), :unanswered) => @end_call(:no_answer)
    (:dialing(_), _) => @end_call(:no_carrier)
    (:connected(_), _) => {}
  }
}

fn Modem.deliver(edit self, now: MonotonicTime) {
  claim @output == old @output + delivery(results.format(:no_carrier, old @settings))
  claim if old @call is :connected(_) and not Exchange.lose_carrier returned true {
    @call is :connected(_) and identical(@escape(), (old self).escape())
  }

  was_held_back = @is_held_back()
  is_behind = @is_behind()
  if edit @call is :connected(link) {
    @output.append(link.deliver(now, was_held_back, is_behind))
    if link.lose_carrier(now, @progress.until()) { @end_call(:no_carrier) }
  }
}

fn Modem.ring(edit self, count: u8, now: MonotonicTime) {
  proved require @call is not :connected(_)

  @call =
    :ringing(Ringing { count, next_ring: now + ring_interval, is_answer_due: @answers_on(count) })
  @report(:ring)
  @answer_if_due()
}

fn Modem.answers_on(self, count: u8) -> Bool {
  0 < @settings.register(profile.rings_to_answer) <= count
}

fn Modem.answer_if_due(edit self) {
  :ringing(ringing) = edit @call else return
  if not ringing.is_answer_due or @progress.until() < @answers_from { return }
  ringing.is_answer_due = false

  // S0 may have changed while the answer was put off.
  if @answers_on(@ring_count()) { @report(@answer()) }
}

fn Modem.answer(edit self) -> Result {
  claim before Exchange.answer(line, offer) {
    line == (old self).line() and offer == (old @settings).offer()
  }

  claim if result is :no_carrier { Exchange.hang_up(@line()) called }

  if @call is :connected(_) { return :error }
  if Exchange.answer(@line(), @settings.offer()) is some(speed) { return @connect(speed) }
  @hang_up()
  :no_carrier
}

fn Modem.connect(edit self, speed: Speed) -> Result {
  // A command that was half typed can't be finished by whatever follows the call.
  claim @editor.is_blank()
  claim result == :connect(speed) and @call is :connected(link) and link.speed == speed
  claim any Modem.new_escape(_) returned fresh {
    @escape() is some(escape) and identical(escape, fresh)
  }

  claim Exchange.start_quiet_time(@line(), @settings.register(30)) called
  claim Exchange.start_quiet_time.calls.size == 1

  @call = :connected(Link(@line(), speed, @new_escape(), Clock.monotonic()))
  @has_had_call = true
  @editor.abandon()
  @start_quiet_time()
  :connect(speed)
}

fn Modem.go_online(edit self) -> Result {
  // It's the same call, at the same speed, with a new detector.
  claim if old @call is :connected(link) {
    result == :connect(link.speed)
      and any Modem.new_escape(_) returned fresh {
        @escape() is some(escape) and identical(escape, fresh)
      }
  }

  // S30 is read again, and this end's quiet time starts again, just when it says CONNECT.
  claim (result is :connect(_)) == Exchange.start_quiet_time(@line(), @settings.register(30)) called
  claim Exchange.start_quiet_time.calls.size <= 1

  escape = @new_escape()
  :connected(link) = edit @call else return :no_carrier
  link.go_online(escape)
  speed = link.speed
  @start_quiet_time()
  :connect(speed)
}

fn Modem.start_quiet_time(self) {
  Exchange.start_quiet_time(@line(), @settings.register(profile.quiet_limit))
}

// Tells the exchange how far this end has got, so that S30 can judge its call (see progress.stet).
pub fn Modem.report_progress(self) { Exchange.note_report(@line(), @progress_report()) }

fn Modem.progress_report(self) -> ProgressReport {
  if @call is :connected(link) {
    status = Exchange.status(@line())
    if link.can_deliver(status) and not @is_behind() { return :wait_for_me }

    // What's beyond the first 64 KB doesn't count.
    if link.is_online() and not status.has_room { return :caught_up(Clock.monotonic()) }
  }

  :caught_up(@progress.until_for_s30())
}

// Lets S30 go ahead without this modem until its next report, since it's about to wait for a
// machine that may never read.
pub fn Modem.report_waiting_to_write(self) { Exchange.note_report(@line(), :dont_wait_for_me) }

fn Modem.new_escape(self) -> Escape {
  // It has S2's key and S12's silence, to the nearest fiftieth of a second, which counts from the
  // machine's last byte.
  claim result.key == @settings.register(2)
    and result.guard * 100 == 1s * (2 * Int(@settings.register(12)) - 1)
  claim result.last_heard == @last_heard and result.ignores_parity == @editor.had_parity

  guard = 20ms * Int(@settings.register(profile.guard_time)) - 10ms
  Escape(@settings.register(profile.escape_key), @editor.had_parity, guard, @last_heard)
}

fn Modem.ring_count(self) -> u8 {
  if @call is :ringing(ringing) { ringing.count } else { 0 }
}

fn Modem.dial(edit self, number: Number?) -> Outcome {
  claim before Exchange.dial(line, destination, offer, _, _) {
    line == (old self).line()
      and offer == (old @settings).offer()
      and number is some(dialed)
      and destination == numbers.destination(dialed)
  }

  // The call has the dialed number's hunt setting, and S7 seconds from now.
  claim before Exchange.dial(_, destination, _, at, patience) {
    patience.ends == at + 1s * Int((old @settings).register(7))
      and if destination is :group(claimed) {
        any directory.hunt_setting(asked) returned setting {
          asked == claimed and patience.rings == setting
        }
      }
  }

  claim (result is :result(:busy)) == Exchange.dial returned :busy

  // A dial that doesn't go through frees the line, unless it was in use already.
  claim match result {
    :result_later => Exchange.dial returned :rings(_) and @call is :dialing(_)
    :result(:error | :no_dial_tone) => identical(self, old self)
    :result(_) | :next_command => Exchange.hang_up(@line()) called
  }

  if @call is :connected(_) { return :result(:error) }
  if Exchange.status(@line()).state is :ringing(_) { return :result(:no_dial_tone) }
  now = Clock.monotonic()
  destination = numbers.destination(number else return @fail_to_dial(:no_answer))
  rings = if destination is :group(claimed) { directory.hunt_setting(claimed) } else { 0 }
  patience = Patience { rings, ends: now + @carrier_wait() }
  match Exchange.dial(@line(), destination, @settings.offer(), now, patience) {
    :rings(_) => {
      @call = :dialing(now)
      :result_later
    }
    :busy => @fail_to_dial(:busy)
    :no_lines => @fail_to_dial(:no_answer)
    :no_dial_tone => :result(:no_dial_tone)
  }
}

// The line may have been off the hook before the dial command.
fn Modem.fail_to_dial(edit self, result: Result) -> Outcome {
  @hang_up()
  :result(result)
}

fn Modem.press_key_while_dialing(edit self, since: MonotonicTime) {
  if Clock.monotonic() - since >= dial_grace { @end_call(:no_carrier) }
}

// Whether, since it was `before`, S0 has been put off for a second if a call has ended, and has
// been left alone if there hasn't been one.
spec fn Modem.puts_off_answer(self, before: Modem) -> Bool {
  (any Clock.monotonic() returned now { @answers_from == now + 1s })
    or (@answers_from == before.answers_from
      and (before.call is not :connected(_) or @call is :connected(_)))
}

fn Modem.hang_up(edit self) {
  if @call is :connected(_) { @answers_from = Clock.monotonic() + answer_delay }
  Exchange.hang_up(@line())
  if Exchange.status(@line()).state is :on_hook { @call = :idle }
}

fn Modem.end_call(edit self, result: Result) {
  claim Exchange.hang_up(@line()) called

  @hang_up()
  @report(result)
}
