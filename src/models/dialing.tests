// Draws commands for four machines, and compares all that each is told with a plain model of rules
// 3, 5 and 6 in NOTES.md, and of +LINES. The model calls none of the server's code.
import sim
import tasks
import server/scenarios
import ../helpers/server { with_server }
import ../helpers/terminal { Terminal }
import ../helpers/texts { ring }

with scenarios

// The slowest and the fastest speed that a modem's settings allow.
data Speeds { slowest: Int = 300, fastest: Int = 33_600 }

data Board { number: Text, key: Text, stored: Speeds }

// A machine that's `talking` is left in command mode between steps.
type Line = free | off_hook | calling(Size) | ringing(Size) | talking(Size, bps: Int)

unique type Machine {
  terminal: Terminal,
  number: Text,
  board: Board? = none,
  has_talked: Bool = false,  // whether it has been in a call since it last gave a key
  speeds: Speeds = Speeds {},
  line: Line = :free,
  last_rung: Int = 0,
  misses: Int = 0,
  due: Text = "",             // what it has to be told next
  was_ringing: Bool = false,  // whether it was at the last check
}

// The guard time is 20 ms, and no caller runs out of patience.
const setup = "S12=1S7=255"

fn plug_in() -> Machine {
  terminal = Terminal("{setup}&W")
  number = terminal.number
  Machine { terminal, number }
}

fn Board.new(number: Str, settings: Str, stored: Speeds) -> Board {
  Board { number, key: Terminal("{setup}{settings}&W").claim_number(number), stored }
}

unique type Town { machines: List<Machine>, boards: List<Board>, ring_count: Int = 0 }

// ## The model

fn Town.tell(edit self, who: Size, result: Str) { @machines[who].due.add("\r\n{result}\r\n") }

fn Town.end_call(edit self, who: Size) {
  if @machines[who].line is :ringing(_) { @machines[who].misses += 1 }
  match @machines[who].line {
    :calling(other) => {
      @machines[other].line = :free
      @machines[other].misses += 1
    }
    :ringing(other) | :talking(other, _) => {
      @machines[other].line = :free
      @tell(other, "NO CARRIER")
    }
    :free | :off_hook => {}
  }

  @machines[who].line = :free
}

fn Town.dial(edit self, who: Size, number: Str) {
  if @machines[who].line is :talking(_, _) { return @tell(who, "ERROR") }
  if @machines[who].line is :ringing(_) { return @tell(who, "NO DIALTONE") }

  @machines[who].line = :free
  lines = List
    .filled_by(@machines.size, at => at)
    .filter(at => @machines[at].number == number or @machines[at].board?.number == number)
  free = lines.filter(at => at != who and @machines[at].line is :free)
  callee = free.min_by(at => (@machines[at].last_rung, @machines[at].number[..]))
    else return @tell(who, if lines.is_empty() { "NO ANSWER" } else { "BUSY" })

  @ring_count += 1
  @machines[callee].last_rung = @ring_count
  @machines[callee].line = :ringing(who)
  @machines[who].line = :calling(callee)
  @tell(callee, "RING")
}

fn Town.answer(edit self, who: Size) {
  if @machines[who].line is :talking(_, _) { return @tell(who, "ERROR") }
  if @machines[who].line is :ringing(caller) {
    (ours, theirs) = (@machines[who].speeds, @machines[caller].speeds)
    bps = min(ours.fastest, theirs.fastest)
    if bps >= ours.slowest and bps >= theirs.slowest {
      for (end, other) in [(who, caller), (caller, who)] {
        @machines[end].line = :talking(other, bps)
        @machines[end].has_talked = true
        @machines[end].misses = 0
        @tell(end, "CONNECT {bps}")
      }

      return @chat(who, caller)
    }
  }

  @end_call(who)
  @tell(who, "NO CARRIER")
}

fn Town.list_lines(edit self, who: Size) {
  board = @machines[who].board else return @tell(who, "ERROR")
  var rows = List<Text>()
  for machine in @machines {
    state = match machine.line {
      :free => "FREE"
      :off_hook => "OFFHOOK"
      :calling(_) => "DIALING"
      :ringing(_) => "RINGING"
      :talking(_, _) => "CALL"
    }

    if machine.board == board { rows.push("{machine.number} {state} {machine.misses}") }
  }

  @tell(who, rows.sorted().join("\r\n"))
  @tell(who, "OK")
}

// ## Driving the server

// Checks that each machine has been told just what it's due, apart from a call's later rings.
fn Town.check(edit self) {
  _ = tasks.sleep(150ms)
  for edit machine in @machines {
    told = machine.terminal.receive()
    expect machine.due == if machine.was_ringing { told.replace(ring, "") } else { told }
    machine.due.clear()
    machine.was_ringing = machine.line is :ringing(_)
  }
}

// The two ends of a new call say who they are, and then escape.
fn Town.chat(edit self, one: Size, other: Size) {
  @check()
  for (from, to) in [(one, other), (other, one)] {
    @machines[from].terminal.send(@machines[from].number)
    @machines[to].due = @machines[from].number
  }

  @check()
  _ = tasks.sleep(1s)  // NO CARRIER would wait for this long after a call's last byte.
  for end in [one, other] {
    @machines[end].terminal.send("+++")
    @tell(end, "OK")
  }
}

type Action =
  | dial
  | answer
  | hang_up
  | reset
  | pick_up
  | sign_in
  | slow_down
  | reconnect
  | list_lines

fn Town.command(self, who: Size, line: Str) { @machines[who].terminal.send("AT{line}\r") }

fn Town.act(edit self, who: Size, action: Action) {
  if @machines[who].line is :calling(_) and action is not :reconnect {
    @machines[who].terminal.send(" ")  // Any key gives up.
    @end_call(who)
    return @tell(who, "NO CARRIER")
  }

  match action {
    :dial => {
      line_number = @machines[Sim.below(@machines.size)].number
      number = sim.one_of(["411", "411", "611", "611", line_number, line_number, "999", "1"])
      @command(who, "D{number}")
      @dial(who, copy number)
    }
    :answer => {
      @command(who, "A")
      @answer(who)
    }
    :hang_up | :reset => {
      @command(who, if action is :reset { "Z" } else { "H" })
      if action is :reset {
        @machines[who].speeds = @machines[who].board?.stored else Speeds {}
      }

      if @machines[who].line is not :ringing(_) { @end_call(who) }
      @tell(who, "OK")
    }
    :pick_up => {
      @command(who, "H1")
      if @machines[who].line is not :talking(_, _) {
        @end_call(who)
        @machines[who].line = :off_hook
      }

      @tell(who, "OK")
    }
    :sign_in => {
      board = sim.one_of(@boards)
      @command(who, "+KEY={board.key}")
      if @machines[who].has_talked and @machines[who].board is some(own) and own != board {
        return @tell(who, "ERROR")
      }

      @machines[who].has_talked = @machines[who].line is :talking(_, _)
      @machines[who].speeds = board.stored
      @machines[who].board = board
      @tell(who, "OK")
    }
    :slow_down => {
      @command(who, "S37=5N1")
      @machines[who].speeds = Speeds { fastest: 1_200 }
      @tell(who, "OK")
    }
    :list_lines => {
      @command(who, "+LINES")
      @list_lines(who)
    }
    :reconnect => {
      @end_call(who)
      @machines[who].terminal.disconnect()
      @machines[who] = plug_in()
    }
  }
}

fn play_evening(step_count: Int) {
  boards: List<Board> = [
    Board("411", "S37=6", Speeds { fastest: 2_400 }),
    Board("611", "S37=9N0", Speeds { slowest: 9_600, fastest: 9_600 }),
  ]

  var town = Town { machines: List.filled_by(4, _ => plug_in()), boards }
  for _ in 0..step_count {
    who = Sim.below(town.machines.size)
    likeliest: Action = if town.machines[who].line is :ringing(_) { :answer } else { :dial }
    town.act(who, if Sim.below(3) == 0 { likeliest } else { sim.one_of(Action.all) })
    town.check()
  }
}

type StepCount = Int where 100 <= it <= 200

test "four machines dial, answer, hang up and sign in as a plain model says" (steps: StepCount) {
  with_server(() => play_evening(steps))
}
