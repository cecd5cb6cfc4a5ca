// One machine's modem. It's given what the machine sends, and collects what to send back. This
// file has its state, the rules that all of its parts keep, and its output.
part modem_calls, modem_commands, modem_input, modem_lock, modem_storing

import server/rate
import ./command_line { without_parity, CommandLine, EditingKeys }
import ./commands { Command }
import ./directory { Subscription }
import ./escape { Escape }
import ./exchange { Exchange, Jack, Status }
import ./link { received, sent, Link }
import ./numbers { HuntRings, LineId, Number }
import ./profile { Profile }
import ./progress { Progress, ProgressReport }
import ./results { Result }
import ./speeds { Speed }
import ./switchboard { ring_interval, Patience, Row, State }

// With this much output unwritten, the far end's bytes wait. What's left of the second limit is for
// replies, so that a machine that's behind with its reading can still escape and hang up.
const behind_size = 1 << 10
const max_kept_output = 4 << 10

pub unique type Modem {
  jack: Jack,
  source: u64,  // where the machine connects from
  subscription: Subscription? = none,
  has_had_call: Bool = false,  // whether it's been in one since it last gave a key or claimed
  unsaved_claim: Claim? = none,
  settings: Profile = profile.factory(),
  stored: Profile = profile.factory(),  // what AT&W stored, until there's a subscription
  editor: CommandLine = CommandLine(),
  last_heard: MonotonicTime = MonotonicTime.distant_past(),  // when input last came, in any mode
  is_after_return: Bool = false,  // whether that ended with a command's return
  progress: Progress = Progress(),
  call: Call = :idle,
  answers_from: MonotonicTime = MonotonicTime.distant_past(),  // when S0 may, after the last call
  seen: Status = Status {},  // the line, as `advance` last left it
  pub readonly output: List<u8> = [],
}
  // A modem sends, receives, hangs up, picks up and sets S30 only on its own line.
  claim if @call is :connected(link) { link.line == @jack.line }
  claim every method { @jack.line == old @jack.line }
  claim every pub method {
    before Exchange.send(line, _) { line == old @jack.line }
  }
  claim every pub method {
    before Exchange.receive(line, _) { line == old @jack.line }
  }
  claim every pub method {
    before Exchange.hang_up(line) { line == old @jack.line }
  }
  claim every pub method {
    before Exchange.pick_up(line) { line == old @jack.line }
  }
  claim every pub method {
    before Exchange.start_quiet_time(line, _) { line == old @jack.line }
  }
  // **Busy.** The machine hears it only from the switchboard.
  claim every pub method {
    before Modem.report(_, said) { said is not :busy or Exchange.dial returned :busy }
  }
  // A call has the speed that the switchboard gave it.
  claim every pub method {
    before Modem.connect(_, speed) {
      (last Exchange.answer returned some(given) and given == speed)
        or (last Exchange.status returned status
          and (status.state is :talking(_, agreed) | :ending(agreed))
          and agreed == speed)
    }
  }
  // A line joins a group only by a subscription to its number.
  claim every pub method {
    before Exchange.join_group(line, number) { line == old @jack.line and has_subscribed(number) }
  }
  // **Between calls.** However a call ends, S0 waits until a second's more input has been taken.
  claim every method { @puts_off_answer(old self) }
  claim every pub method except [take_input] {
    before Modem.answer(answering) { answering.progress.until() >= answering.answers_from }
  }
  // **The lock.** A call sets it, and it stays until the line's own key is typed.
  claim if @call is :connected(_) { @has_had_call }
  claim every pub method {
    if (old self).locked_to() is some(number) { @locked_to() == number or has_typed_key(number) }
  }
  // Until then, nothing is stored or claimed, and the line gets no other number's calls.
  claim every pub method {
    before Subscription.store_profile { (old self).may_change_listing() }
  }
  claim every pub method {
    before Subscription.store_hunt { (old self).may_change_listing() }
  }
  claim every pub method {
    before directory.claim_number { (old self).may_change_listing() }
  }
  claim every pub method {
    before Exchange.join_group(_, number) {
      (old self).locked_to() == number or (old self).may_change_listing()
    }
  }
  // A machine that has sent nothing since its return has no escape keys held.
  claim if @is_after_return { @held() == [] }
  // Only these can change a call, or what its detector has heard.
  claim every pub method except [take_input, note_silence, advance] { identical(@call, old @call) }
  // Only input ends a silence.
  claim every pub method except [take_input] { @last_heard == old @last_heard }
  // What the machine is to be sent is never dropped or moved.
  claim every method except [drop_output] { @output.starts_with(old @output) }

pub fn Modem.new(take jack: Jack, source: u64) -> Modem { Modem { jack, source } }

pub fn Modem.line(self) -> LineId { @jack.line }

pub fn Modem.is_online(self) -> Bool { @call is :connected(link) and link.is_online() }

// ## Output

// Forgets the start of the output, once that has been written.
pub fn Modem.drop_output(edit self, size: Size) {
  require size <= @output.size
  claim @output == (old @output)[size..]

  @output = @output.split_off(size)
}

// Whether what the machine has no room for can be written later. While its line is in use, waiting
// to write would keep the modem from hearing it.
pub fn Modem.can_keep_output(self) -> Bool {
  @call is not :idle and @output.size <= max_kept_output
}

fn Modem.is_behind(self) -> Bool { @output.size >= behind_size }

fn Modem.report(edit self, result: Result) { @output.append(results.format(result, @settings)) }

fn Modem.show(edit self, lines: [Text]) { @output.append(results.format_lines(lines, @settings)) }
