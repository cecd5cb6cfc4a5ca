// Draws calls and command lines for one machine, and compares its replies, its number and every
// number's stored settings and hunt setting with a plain model of the lock. The model calls none of
// the server's code.
import sim
import tasks
import server/scenarios
import ../helpers/server { with_server }
import ../helpers/terminal { key_in, Terminal }
import ../helpers/texts { connect, error, no_carrier, ok, ring }

with scenarios

// Two registers and a switch, which begin with the factory's values.
data Settings { s0: Int = 0, s5: Int = 8, m: Int = 1 }

data Board { number: Text, key: Text, stored: Settings, hunt: Int = 0 }

// A key is given by its board's position.
type Command =
  | set_s0(Int)
  | set_s5(Int)
  | set_m(Int)
  | load_factory
  | store
  | set_hunt(Int)
  | reset
  | hang_up
  | sign_in(Size)
  | wrong_key
  | claim_number

// A machine that's in a call is left in command mode between steps.
unique type Day {
  machine: Terminal,
  far_end: Terminal,
  owner: Terminal,  // This has every key, and is never in a call.
  boards: List<Board>,
  board: Size? = none,
  active: Settings = Settings {},
  stored: Settings = Settings {},    // until it has a number
  last_line: List<Command>? = none,  // none if A/ isn't to repeat it

  // Moments are counted in commands and calls.
  now: Int = 0,
  is_in_call: Bool = false,
  last_call_ended: Int = -1,
  key_given: Map<Size, Int> = Map(),
}

// ## The model

fn Day.is_locked(self) -> Bool {
  board = @board else return false
  @is_in_call or @last_call_ended >= (@key_given.get(board) else 0)
}

fn Day.stored_settings(self) -> Settings {
  if @board is some(board) { @boards[board].stored } else { @stored }
}

fn Day.end_call(edit self) {
  if @is_in_call { @last_call_ended = @now }
  @is_in_call = false
}

// Returns false if the command is refused. `reply` is only read for a new number's key.
fn Day.run(edit self, command: Command, is_repeated: Bool, reply: Str) -> Bool {
  @now += 1
  match command {
    :set_s0(value) => @active.s0 = value
    :set_s5(value) => {
      if @is_locked() and value != @active.s5 and value != @stored_settings().s5 { return false }
      @active.s5 = value
    }
    :set_m(value) => @active.m = value
    :load_factory => @active = Settings {}
    :store if @is_locked() => return @active == @stored_settings()
    :store => if @board is some(board) {
      @boards[board].stored = @active
    } else {
      @stored = @active
    }
    :set_hunt(rings) => {
      board = @board else return false
      if @is_locked() { return rings == @boards[board].hunt }
      @boards[board].hunt = rings
    }
    :reset => {
      @end_call()
      @active = @stored_settings()
    }
    :hang_up => @end_call()
    :sign_in(board) => {
      if @is_locked() and @board != board { return false }
      if not is_repeated { @key_given[board] = @now }
      @board = board
      @active = @stored_settings()
    }
    :wrong_key => return false
    :claim_number => {
      if @is_locked() { return false }
      key = key_in(reply) else ""
      @boards.push(Board { number: @free_number(), key, stored: @stored_settings() })
      @board = @boards.size - 1
      @key_given[@boards.size - 1] = @now
    }
  }

  true
}

// ## Driving the server

fn Day.free_number(self) -> Text { "{100 + @boards.size}" }

fn Day.text(self, command: Command) -> Text {
  match command {
    :set_s0(value) => "S0={value}"
    :set_s5(value) => "S5={value}"
    :set_m(value) => "M{value}"
    :load_factory => "&FE0"
    :store => "&W"
    :set_hunt(rings) => "+HUNT={rings};"
    :reset => "Z"
    :hang_up => "H"
    :sign_in(board) => "+KEY={@boards[board].key};"
    :wrong_key => "+KEY=WRONG;"
    :claim_number => "+CLAIM={@free_number()}"
  }
}

fn Day.draw_command(self) -> Command {
  match Sim.below(16) {
    0..=1 => :set_s0(min(Sim.below(3), 1))
    2 => :set_m(Sim.below(2))
    3..=5 => :store
    6..=7 => :sign_in(@board else 0)
    8 => :sign_in(Sim.below(@boards.size))
    9..=10 => :set_hunt(Sim.below(3))
    11..=12 => :set_s5(7 + Sim.below(3))
    else => sim.one_of<Command>([:load_factory, :reset, :hang_up, :wrong_key])
  }
}

fn Day.send_line(edit self, line: [Command], is_repeated: Bool) {
  (was_in_call, board_count) = (@is_in_call, @boards.size)
  typed = if is_repeated { "A/" } else { "AT{line.map(command => @text(command)).join("")}\r" }
  reply = @machine.ask(typed)

  var done = 0
  while done < line.size and @run(line[done], is_repeated, reply) { done += 1 }
  shown = @boards[board_count..].map(board => "\r\nKEY {board.key}\r\n").join("")
  expect reply == shown + if done == line.size { ok } else { error }
  expect @far_end.receive() == if was_in_call and not @is_in_call { no_carrier } else { "" }

  // A claim can't be repeated once its number is taken.
  @last_line = if line.has(:claim_number) { none } else { copy line }
}

fn Day.send_new_line(edit self) {
  var line = List.filled_by(1 + Sim.below(3), _ => @draw_command())
  if Sim.below(8) == 0 and @boards.size < 6 { line.push(:claim_number) }
  @send_line(line, is_repeated: false)
}

// The machine dials, or answers by itself or by ATA. It then escapes.
fn Day.begin_call(edit self) {
  _ = tasks.sleep(1s)  // S0 waits for this long after the last call.
  if Sim.below(4) == 0 {
    expect @machine.ask("ATD{@far_end.number}\r") == connect
    expect @far_end.receive() == ring + connect
    @last_line = none
  } else {
    @far_end.send("ATD{@machine.number}\r")
    if @active.s0 == 0 {
      expect @machine.ask("") == ring and @machine.ask("ATA\r") == connect
      @last_line = none
    } else {
      expect @machine.ask("") == ring + connect
    }

    expect @far_end.receive() == connect
  }

  @is_in_call = true
  _ = tasks.sleep(1100ms)
  @machine.send("+++")
  expect @machine.receive_after(1100ms) == ok
}

fn Day.lose_carrier(edit self) {
  @far_end = Terminal("S0=1")
  expect @machine.ask("") == no_carrier
  @end_call()
}

fn Day.store_on_another_line(edit self) {
  board = Sim.below(@boards.size)
  stored = Settings { s0: Sim.below(2), s5: 7 + Sim.below(3), m: Sim.below(2) }
  commands = "S0={stored.s0}S5={stored.s5}M{stored.m}&W"
  expect @owner.ask("AT+KEY={@boards[board].key};{commands}\r") == ok
  @boards[board].stored = stored
}

fn shows(reply: Str, settings: Settings) -> Bool {
  ["S00:00{settings.s0}", "S05:00{settings.s5}", " M{settings.m} "].all(it => reply.contains(it))
}

fn Day.check_machine(edit self) {
  reply = @machine.ask("ATI&V\r")
  number = reply.cut_text("NUMBER ").1?.words().first()
  expect number == @board.map(board => @boards[board].number[..]) and shows(reply, @active)
  @last_line = none
}

fn play_day(step_count: Int) {
  (machine, owner) = (Terminal(), Terminal())
  boards = ["100", "101"].map(number => {
    key = owner.claim_number(number)
    Board { number, key, stored: Settings {} }
  })

  var day = Day { machine, far_end: Terminal("S0=1"), owner, boards }
  for _ in 0..step_count {
    match Sim.below(12) {
      0..=3 => if day.is_in_call { day.lose_carrier() } else { day.begin_call() }
      4..=5 if day.last_line is some(line) => day.send_line(copy line, is_repeated: true)
      6 => day.store_on_another_line()
      7 => day.check_machine()
      else => day.send_new_line()
    }

    for board in day.boards {
      reply = day.owner.ask("AT+KEY={board.key};+HUNT?;&V\r")
      expect reply.starts_with("\r\nHUNT {board.hunt}\r\n") and shows(reply, board.stored)
    }
  }

  day.check_machine()
}

type StepCount = Int where 100 <= it <= 200

test "a line is locked and unlocked as a plain model says" (steps: StepCount) {
  with_server(() => play_day(steps / 2))
}
