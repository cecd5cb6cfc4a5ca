// One machine's modem. It's given what the machine sends, and collects what to send back.
part modem_calls

import server/rate
import ./command_line { without_parity, CommandLine, EditingKeys }
import ./commands { Command }
import ./directory { Subscription }
import ./escape { Escape }
import ./exchange { Exchange, Jack, Status }
import ./link { received, sent, Link }
import ./numbers { HuntRings, LineId, Number }
import ./profile { Profile }
import ./progress { Progress, ProgressReport }
import ./results { Result }
import ./speeds { Speed }
import ./switchboard { ring_interval, Patience, Row, State }

// This keeps one address from taking all the numbers.
const claims = rate.Rate { name: "claims", n: 20, per: 24h }

// With this much output unwritten, the far end's bytes wait. What's left of the second limit is for
// replies, so that a machine that's behind with its reading can still escape and hang up.
const behind_size = 1 << 10
const max_kept_output = 4 << 10

// Many programs end a command with CR LF or CR NUL. The second byte has this long to come.
const line_end_time = 125ms

data Claim { number: Number, key: Text }

pub unique type Modem {
  jack: Jack,
  source: u64,  // where the machine connects from
  subscription: Subscription? = none,
  has_had_call: Bool = false,  // whether it's been in one since it last gave a key or claimed
  unsaved_claim: Claim? = none,
  settings: Profile = profile.factory(),
  stored: Profile = profile.factory(),  // what AT&W stored, until there's a subscription
  editor: CommandLine = CommandLine(),
  last_heard: MonotonicTime = MonotonicTime.distant_past(),  // when input last came, in any mode
  is_after_return: Bool = false,  // whether that ended with a command's return
  progress: Progress = Progress(),
  call: Call = :idle,
  answers_from: MonotonicTime = MonotonicTime.distant_past(),  // when S0 may, after the last call
  seen: Status = Status {},  // the line, as `advance` last left it
  pub readonly output: List<u8> = [],
}
  // A modem sends, receives, hangs up, picks up and sets S30 only on its own line.
  claim if @call is :connected(link) { link.line == @jack.line }
  claim every method { @jack.line == old @jack.line }
  claim every pub method {
    before Exchange.send(line, _) { line == old @jack.line }
  }
  claim every pub method {
    before Exchange.receive(line, _) { line == old @jack.line }
  }
  claim every pub method {
    before Exchange.hang_up(line) { line == old @jack.line }
  }
  claim every pub method {
    before Exchange.pick_up(line) { line == old @jack.line }
  }
  claim every pub method {
    before Exchange.start_quiet_time(line, _) { line == old @jack.line }
  }
  // **Busy.** The machine hears it only from the switchboard.
  claim every pub method {
    before Modem.report(_, said) { said is not :busy or Exchange.dial returned :busy }
  }
  // A call has the speed that the switchboard gave it.
  claim every pub method {
    before Modem.connect(_, speed) {
      (last Exchange.answer returned some(given) and given == speed)
        or (last Exchange.status returned status
          and (status.state is :talking(_, agreed) | :ending(agreed))
          and agreed == speed)
    }
  }
  // A line joins a group only by a subscription to its number.
  claim every pub method {
    before Exchange.join_group(line, number) { line == old @jack.line and has_subscribed(number) }
  }
  // **Between calls.** However a call ends, S0 waits until a second's more input has been taken.
  claim every method { @puts_off_answer(old self) }
  claim every pub method except [take_input] {
    before Modem.answer(answering) { answering.progress.until() >= answering.answers_from }
  }
  // **The lock.** A call sets it, and it stays until the line's own key is typed.
  claim if @call is :connected(_) { @has_had_call }
  claim every pub method {
    if (old self).locked_to() is some(number) { @locked_to() == number or has_typed_key(number) }
  }
  // Until then, nothing is stored or claimed, and the line gets no other number's calls.
  claim every pub method {
    before Subscription.store_profile { (old self).may_change_listing() }
  }
  claim every pub method {
    before Subscription.store_hunt { (old self).may_change_listing() }
  }
  claim every pub method {
    before directory.claim_number { (old self).may_change_listing() }
  }
  claim every pub method {
    before Exchange.join_group(_, number) {
      (old self).locked_to() == number or (old self).may_change_listing()
    }
  }
  // A machine that has sent nothing since its return has no escape keys held.
  claim if @is_after_return { @held() == [] }
  // Only these can change a call, or what its detector has heard.
  claim every pub method except [take_input, note_silence, advance] { identical(@call, old @call) }
  // Only input ends a silence.
  claim every pub method except [take_input] { @last_heard == old @last_heard }
  // What the machine is to be sent is never dropped or moved.
  claim every method except [drop_output] { @output.starts_with(old @output) }

pub fn Modem.new(take jack: Jack, source: u64) -> Modem { Modem { jack, source } }

pub fn Modem.line(self) -> LineId { @jack.line }

pub fn Modem.is_online(self) -> Bool { @call is :connected(link) and link.is_online() }

// The escape detector of a modem that's online, and the keys that it's holding back.
spec fn Modem.escape(self) -> Escape? {
  if @call is :connected(link) { link.escape() } else { none }
}

spec fn Modem.held(self) -> [u8] {
  if @call is :connected(link) { link.held() } else { [] }
}

// ## Output

// Forgets the start of the output, once that has been written.
pub fn Modem.drop_output(edit self, size: Size) {
  require size <= @output.size
  claim @output == (old @output)[size..]

  @output = @output.split_off(size)
}

// Whether what the machine has no room for can be written later. While its line is in use, waiting
// to write would keep the modem from hearing it.
pub fn Modem.can_keep_output(self) -> Bool {
  @call is not :idle and @output.size <= max_kept_output
}

fn Modem.is_behind(self) -> Bool { @output.size >= behind_size }

fn Modem.report(edit self, result: Result) { @output.append(results.format(result, @settings)) }

fn Modem.show(edit self, lines: [Text]) { @output.append(results.format_lines(lines, @settings)) }

// ## Input

// Takes some of the machine's bytes, and returns how many.
pub fn Modem.take_input(edit self, input: [u8]) -> Size {
  spec ends_line = (old self).awaits_line_end() and input != [] and input[0] is 0 | 10 | 128 | 138

  // The end of a command's line is one byte, which does nothing but start the detector again.
  claim if ends_line {
    result == 1
      and not @awaits_line_end()
      and Modem.take_command never called
      and @output == old @output
      and @is_online() == old @is_online()
      and if @escape() is some(escape) {
        any Modem.new_escape(_) returned fresh { identical(escape, fresh) }
      }
  }

  // Online, every other byte that's taken is heard by the detector, and is then sent or still held.
  // None is run as a command. At other times, nothing is sent.
  claim if (old self).escape() is some(before) and not ends_line {
    sent() + @held() == (old self).held() + input[..result]
      and Modem.take_command never called
      and @output == old @output
      and @escape() is some(escape)
      and if result > 0 {
        any Clock.monotonic() returned now { escape.has_heard(before, input[..result], now) }
      } else {
        identical(escape, before)
      }
  } else {
    Exchange.send never called
  }

  // It takes all that the call has room for.
  claim if (old self).escape() is not none and not ends_line {
    any Exchange.room(_) returned room { result == min(input.size, room) }
  }

  // Any input ends a silence, as far as the next call is concerned.
  claim any Clock.monotonic() returned now { @last_heard == now }

  is_line_end = @awaits_line_end() and input.first() is some(byte) and may_follow_return(byte)
  @is_after_return = false
  @last_heard = Clock.monotonic()
  taken = if is_line_end {
    escape = @new_escape()  // It isn't data, but it does end a silence.
    if edit @call is :connected(link) { link.go_online(escape) }
    1
  } else if edit @call is :connected(link) and link.is_online() {
    link.take_data(input, @last_heard)
  } else if @call is :dialing(since) {
    @press_key_while_dialing(since)
    1
  } else {
    @take_command(input)
  }

  @progress.count(taken, @last_heard)
  taken
}

fn may_follow_return(byte: u8) -> Bool { without_parity(byte) is '\n' | 0 }

// Whether an LF or a NUL that comes next is the end of the last command, and so is neither data nor
// a key that gives up dialing.
fn Modem.awaits_line_end(self) -> Bool {
  @is_after_return
    and @progress.until() - @last_heard < line_end_time
    and (@is_online() or @call is :dialing(_))
}

// Notes that none of the machine's input was waiting at `time`.
pub fn Modem.catch_up(edit self, time: MonotonicTime) { @progress.catch_up(time) }

// Notes that the machine had sent nothing more by `time`.
pub fn Modem.note_silence(edit self, time: MonotonicTime) {
  spec escapes = (old self).escape() is some(before) and before.is_complete_at(time)

  // **Escaping.** It says OK and goes to command mode exactly when the detector finds an escape.
  claim if escapes {
    @escape() is none and @output == old @output + results.format(:ok, @settings) and sent() == []
  } else {
    (@escape() is none) == ((old self).escape() is none)
      and @output == old @output
      and sent() + @held() == (old self).held()
  }

  claim if @escape() is some(escape) {
    (old self).escape() is some(before) and escape.has_paused(before, time)
  }

  // The call stays up.
  claim (@call is :connected(_)) == (old @call is :connected(_))
  claim never uses Exchange except [Exchange.send]

  if edit @call is :connected(link) and link.pause(time) { @report(:ok) }
}

// Whether the machine has to wait for the far end to catch up, before more of its input is taken.
pub fn Modem.is_held_back(self) -> Bool { @is_online() and not @seen.has_room }

// Takes the last bytes of a machine that has disconnected, which still count if they're data.
pub fn Modem.take_last_input(self, input: [u8]) {
  claim before Exchange.send(line, _) { line == @jack.line }
  claim sent() == if @escape() is none { [] } else { @held() + input }

  if @call is :connected(link) { link.take_last_data(input) }
}

// This stops after one command line, so that a flood of them can't pile up output.
fn Modem.take_command(edit self, input: [u8]) -> Size {
  proved require not @is_online()

  claim if (old self).locked_to() is some(number) {
    @locked_to() == number or has_typed_key(number)
  }

  keys = EditingKeys {
    enter: @settings.register(profile.enter_key),
    backspace: @settings.register(profile.backspace_key),
  }

  for at, byte in input {
    invariant identical(@call, old @call) and @answers_from == old @answers_from

    if @settings.is_on(:echo) { @output.push(byte) }
    match @editor.press(byte, keys) else continue {
      :line(line) => @run_line(line, is_repeated: false)
      :repeated(line) => @run_line(line, is_repeated: true)
      :too_long => @report(:error)
    }

    if without_parity(byte) == '\n' { return at + 1 }
    next = input.get(at + 1)
    @is_after_return = next is none
    return if next is some(it) and may_follow_return(it) { at + 2 } else { at + 1 }
  }

  input.size
}

// ## Commands

// What follows a command. With `:result_later`, the line's result comes when its work has ended.
type Outcome = next_command | result(Result) | result_later

fn Modem.run_line(edit self, line: [u8], is_repeated: Bool) {
  claim before Modem.report(_, said) { said is not :busy or Exchange.dial returned :busy }
  claim if (old self).held() == [] { @held() == [] }

  parsed = commands.parse(line) else return @report(:error)
  for command in parsed {
    invariant if (old self).locked_to() is some(number) {
      @locked_to() == number or (not is_repeated and has_signed_in(number))
    }

    invariant @puts_off_answer(old self)
    invariant if (old self).held() == [] { @held() == [] }

    match @run(command, is_repeated) {
      :next_command => {}
      :result(result) => return @report(result)
      :result_later => return
    }
  }

  @report(:ok)
}

fn Modem.run(edit self, command: Command, is_repeated: Bool) -> Outcome {
  claim if command is :hang_up | :reset { Exchange.hang_up(@line()) called }
  claim (result is :result(:busy)) == Exchange.dial returned :busy
  claim if (old self).held() == [] { @held() == [] }

  // The far end can't choose the keys with which a locked line's next command will be read.
  claim if (old self).is_locked() {
    is_owners_choice(3, @settings, old @settings) and is_owners_choice(5, @settings, old @settings)
  }

  match command {
    :set(switch, value) => @settings.set(switch, value)
    :set_register(register, value) => return @set_register(register, value)
    :show_register(register) => @show([@shown_settings().register(register).zero_pad(3)])
    :show_identity => @show(@identity())
    :show_profile => @show(@shown_settings().describe())
    :reset => {
      @hang_up()
      @settings = @stored_profile()
    }
    :load_factory => @settings = profile.factory()
    :store => return @store_profile()
    :sign_in(key) => return @sign_in(key, is_repeated)
    :claim_number(number) => return @begin_claim(number)
    :set_hunt(rings) => return @store_hunt(rings)
    :show_hunt => {
      subscription = @subscription else return :result(:error)
      @show(["HUNT {directory.hunt_setting(subscription.number)}"])
    }
    :show_lines => {
      subscription = @subscription else return :result(:error)
      @show(Exchange.list_lines(subscription.number).map(row => describe(row)))
    }
    :dial(number) => return @dial(number)
    :answer => return :result(@answer())
    :go_online => return :result(@go_online())
    :hang_up => @hang_up()
    :pick_up => Exchange.pick_up(@line())
    :nothing => {}
  }

  :next_command
}

// S1 counts the rings, whatever was written to it.
fn Modem.shown_settings(self) -> Profile {
  var shown = copy @settings
  shown.set_register(profile.ring_count, @ring_count())
  shown
}

fn describe(row: Row) -> Text {
  "{numbers.of_line(row.line)} {state_name(row.state)} {row.misses}"
}

table state_name(state: State) -> Str {
  :on_hook                     => "FREE"
  :ringing(_)                  => "RINGING"
  :calling(_)                  => "DIALING"
  :off_hook or :unanswered     => "OFFHOOK"
  :talking(_, _) or :ending(_) => "CALL"
}

// ## Keeping a number and a profile

// Whether the claim's function has signed in to this number.
spec fn has_signed_in(number: Number) -> Bool {
  any directory.sign_in returned some(found) { found.number == number }
}

// Whether it has done that, or claimed it.
spec fn has_subscribed(number: Number) -> Bool {
  has_signed_in(number)
    or any directory.claim_number returned some(claimed) { claimed.number == number }
}

// Whether the claim's function has read a line that A/ didn't repeat, and signed in to this number.
spec fn has_typed_key(number: Number) -> Bool {
  CommandLine.press returned some(:line(_)) and has_signed_in(number)
}

// Whether a register is as it was before, as it left the factory, or as the claim's function found
// it stored.
spec fn is_owners_choice(register: u8, settings: Profile, before: Profile) -> Bool {
  value = settings.register(register)
  value == before.register(register)
    or value == profile.factory().register(register)
    or any Subscription.stored_profile returned stored { value == stored.register(register) }
}

// The number of a line that's locked, with no claim from before then still to be saved.
spec fn Modem.locked_to(self) -> Number? {
  if @has_had_call and @unsaved_claim is none { @subscription?.number } else { none }
}

// Whether it isn't locked, or else the claim's function has been given its key.
spec fn Modem.may_change_listing(self) -> Bool {
  if @locked_to() is some(number) { has_typed_key(number) } else { true }
}

fn Modem.identity(self) -> List<Text> {
  var lines: List<Text> = ["LINE {numbers.of_line(@line())}"]
  if @subscription is some(subscription) { lines.push("NUMBER {subscription.number}") }
  lines
}

// Once a call has connected, any command may be the far end's words, which the machine is
// repeating. So until it gives its key again, the line can't change its stored settings or leave
// its number.
fn Modem.is_locked(self) -> Bool { @subscription is not none and @has_had_call }

// A call that's still up locks the line again at once.
fn Modem.unlock(edit self) { @has_had_call = @call is :connected(_) }

// The line that gives the key is read with the active S3 and S5, so the lock covers those too.
fn Modem.set_register(edit self, register: u8, value: u8) -> Outcome {
  if @is_locked()
      and (register == profile.enter_key or register == profile.backspace_key)
      and value != @settings.register(register)
      and value != @stored_profile().register(register) {
    return :result(:error)
  }

  // allow(slow-guard): the loop is over the nine speeds.
  @settings.set_register(register, value)
  :next_command
}

fn Modem.sign_in(edit self, key: Str, is_repeated: Bool) -> Outcome {
  subscription = directory.sign_in(key) else return :result(:error)
  if @is_locked() and @subscription?.number != subscription.number { return :result(:error) }
  @subscribe(subscription)
  @settings = @stored_profile()

  // It takes no key to have a machine send A/.
  if not is_repeated { @unlock() }
  :next_command
}

fn Modem.subscribe(edit self, take subscription: Subscription) {
  claim @subscription?.number == (old subscription).number
  claim Exchange.join_group(@line(), (old subscription).number) called

  Exchange.join_group(@line(), subscription.number)
  @subscription = subscription
}

fn Modem.stored_profile(self) -> Profile {
  if @subscription is some(subscription) { subscription.stored_profile() } else { @stored }
}

fn Modem.store_profile(edit self) -> Outcome {
  // A claimed number's line goes on to say OK only once its settings have been saved, or if it's
  // locked and they're what's stored already.
  claim if @subscription is some(subscription) and result != :result(:error) {
    if @is_locked() {
      any Subscription.stored_profile(owner) returned stored {
        owner.number == subscription.number and @settings.has_same_settings(stored)
      }
    } else {
      any Subscription.store_profile(saver, saved) returned _ {
        saver.number == subscription.number and saved == @settings
      }
    }
  }

  // A call locks the line even against a key that's given earlier in the same command line.
  claim if @has_had_call { Subscription.store_profile never called }

  // Many programs repeat their setup string, &W and all, after every call.
  if @is_locked() {
    return if @settings.has_same_settings(@stored_profile()) {
      :next_command
    } else {
      :result(:error)
    }
  }

  if @subscription is some(subscription) {
    subscription.store_profile(@settings) catch e {
      Log.line("can't store a profile: {e}")
      return :result(:error)
    }
  } else {
    @stored = @settings
  }

  :next_command
}

fn Modem.store_hunt(self, rings: HuntRings) -> Outcome {
  // The line goes on to say OK only once its own number's setting has been saved, or if it's locked
  // and that's the setting already.
  claim if result != :result(:error) {
    @subscription is some(own)
      and if @has_had_call {
        any directory.hunt_setting(asked) returned current {
          asked == own.number and current == rings
        }
      } else {
        any Subscription.store_hunt(saver, saved) returned _ {
          saver.number == own.number and saved == rings
        }
      }
  }

  claim if @has_had_call { Subscription.store_hunt never called }

  subscription = @subscription else return :result(:error)
  if @is_locked() {
    is_unchanged = rings == directory.hunt_setting(subscription.number)
    return if is_unchanged { :next_command } else { :result(:error) }
  }

  subscription.store_hunt(rings) catch e {
    Log.line("can't store a hunt setting: {e}")
    return :result(:error)
  }

  :next_command
}

// The key is sent before it's saved, so that a crash can't leave a number whose key was never sent.
fn Modem.begin_claim(edit self, number: Number) -> Outcome {
  if @is_locked() or not directory.can_claim(number) or not rate.spend(claims, "{@source}", 1) {
    return :result(:error)
  }

  key = directory.new_key()
  @show(["KEY {key}"])
  @unsaved_claim = Claim { number, key }
  :result_later
}

pub fn Modem.has_unsaved_claim(self) -> Bool { @unsaved_claim is not none }

// Saves the number that the last command claimed, if it did. Send the modem's output first.
pub fn Modem.finish_claim(edit self) {
  // It says OK only once the number has been saved, with the key that was shown.
  claim before Modem.report(_, said) {
    said is :error or any directory.claim_number(number, key, _) returned some(_) {
      old @unsaved_claim is some(shown) and number == shown.number and key == shown.key
    }
  }

  Claim { number, key } = @unsaved_claim.take() else return
  claimed = directory.claim_number(number, key, @stored_profile()) catch e {
    Log.line("can't save a number: {e}")
    return @report(:error)
  }

  @subscribe(claimed else return @report(:error))
  @unlock()
  @report(:ok)
}
