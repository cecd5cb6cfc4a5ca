// Draws calls to two boards whose lines come and go, and compares what each machine is told, and
// when, with a plain model of rules 9 and 10 in NOTES.md. The model calls none of the server's
// code.
import sim
import tasks
import server/scenarios
import ../helpers/server { with_timed_server }
import ../helpers/terminal { Terminal }
import ../helpers/texts { ok }

with scenarios

// Times are in milliseconds. A step is a little over a second, so that nothing which one step
// starts comes due along with anything that another starts, or in the first quarter of a step, when
// the machines are checked.
const step_time = 1_020
const ring_time = 6_000

// `owner` stays off the hook, to change the setting and to list the lines.
unique type Board { number: Text, key: Text, owner: Terminal, hunt: Int = 0 }

// `rung` has the own numbers of the lines that it has rung, and `rings` counts those of the last.
data Call {
  dialed: Text,
  hunt: Int,
  gives_up: Int,
  rung: List<Text> = [],
  rings: Int = 0,
  next_ring: Int = 0,
  is_answer_due: Bool = false,  // whether S0 would have answered, but for the line's last call
}

type Line = free | off_hook | calling(Size) | ringing(Size) | talking(Size)

// A machine that's slow allows up to 2400, and one that's fussy allows only 9600.
type Pace = usual | slow | fussy

unique type Machine {
  terminal: Terminal,
  number: Text,
  board: Text? = none,
  has_talked: Bool = false,
  s0: Int = 0,
  answers_from: Int = 0,  // a second after its last call
  pace: Pace = :usual,
  line: Line = :free,
  call: Call? = none,  // while it's calling
  last_rung: Int = -1,
  misses: Int = 0,
  due: Text = "",  // what it has to be told next
}

unique type Town { machines: List<Machine>, boards: List<Board>, now: Int = 0 }

// ## The model

fn Town.tell(edit self, who: Size, result: Str) { @machines[who].due.add("\r\n{result}\r\n") }

fn Town.call(self, caller: Size) -> Call { @machines[caller].call else panic("not calling") }

fn Town.next_line(self, caller: Size) -> Size? {
  call = @call(caller)
  List
    .filled_by(@machines.size, at => at)
    .filter(at => @machines[at].number == call.dialed or @machines[at].board == call.dialed)
    .filter(at => @machines[at].line is :free and not call.rung.has(@machines[at].number))
    .min_by(at => (@machines[at].last_rung, @machines[at].number[..]))
}

fn Town.stop_ringing(edit self, caller: Size) {
  if @machines[caller].line is :calling(callee) {
    @machines[callee].line = :free
    @machines[callee].misses += 1
  }
}

fn Town.end_dial(edit self, caller: Size, result: Str) {
  @machines[caller].line = :free
  @machines[caller].call = none
  @tell(caller, result)
}

fn Town.begin_ringing(edit self, caller: Size, callee: Size) {
  call = @call(caller)
  @machines[caller].call = Call { ..call, rung: call.rung + [@machines[callee].number], rings: 0 }
  @machines[caller].line = :calling(callee)
  @machines[callee].line = :ringing(caller)
  @machines[callee].last_rung = @now
  @ring(caller, callee)
}

fn Town.ring(edit self, caller: Size, callee: Size) {
  call = @call(caller)
  rings = call.rings + 1
  is_answer_due = 0 < @machines[callee].s0 <= rings
  @machines[caller].call = Call { ..call, rings, next_ring: @now + ring_time, is_answer_due }
  @tell(callee, "RING")
  if is_answer_due and @now >= @machines[callee].answers_from { @answer(callee) }
}

// The line that's ringing has disconnected, been picked up or found no speed.
fn Town.move_at_once(edit self, caller: Size) {
  @stop_ringing(caller)
  if @call(caller).hunt > 0 and @next_line(caller) is some(next) {
    @begin_ringing(caller, next)
  } else {
    @end_dial(caller, "NO CARRIER")
  }
}

table agreed(one: Pace, other: Pace) -> Int? {
  :usual           | :usual           => 33_600
  :usual or :slow  | :usual or :slow  => 2_400
  :usual or :fussy | :usual or :fussy => 9_600
  _                | _                => none
}

fn Town.answer(edit self, who: Size) {
  :ringing(caller) = @machines[who].line else return @tell(who, "NO CARRIER")
  bps = agreed(@machines[who].pace, @machines[caller].pace) else {
    @tell(who, "NO CARRIER")
    return @move_at_once(caller)
  }

  for (end, other) in [(who, caller), (caller, who)] {
    @machines[end].line = :talking(other)
    @machines[end].call = none
    @machines[end].has_talked = true
    @machines[end].misses = 0
    @tell(end, "CONNECT {bps}")
  }
}

fn Town.dial(edit self, who: Size, call: Call) {
  if @machines[who].line is :ringing(_) { return @tell(who, "NO DIALTONE") }
  @machines[who].line = :off_hook
  @machines[who].call = call
  @begin_ringing(who, @next_line(who) else return @end_dial(who, "BUSY"))
}

fn Town.pass_time(edit self, until: Int) {
  while @now < until {
    @now += 20
    for caller in 0..@machines.size {
      :calling(callee) = @machines[caller].line else continue
      call = @call(caller)
      if @now == call.gives_up {
        @stop_ringing(caller)
        @end_dial(caller, "NO ANSWER")
      } else if @now == call.next_ring {
        if 0 < call.hunt <= call.rings and @next_line(caller) is some(next) {
          @stop_ringing(caller)
          @begin_ringing(caller, next)
        } else {
          @ring(caller, callee)
        }
      } else if call.is_answer_due and @now == @machines[callee].answers_from {
        if 0 < @machines[callee].s0 <= call.rings { @answer(callee) }
      }
    }
  }
}

fn Town.rows(self, board: Board) -> Text {
  var rows: List<Text> = ["{board.owner.number} OFFHOOK 0"]
  for machine in @machines {
    state = match machine.line {
      :free => "FREE"
      :off_hook => "OFFHOOK"
      :calling(_) => "DIALING"
      :ringing(_) => "RINGING"
      :talking(_) => "CALL"
    }

    if machine.board == board.number { rows.push("{machine.number} {state} {machine.misses}") }
  }

  rows.sorted().join("\r\n")
}

// ## Driving the server

fn Board.new(number: Str) -> Board {
  owner = Terminal("H1")
  key = owner.claim_number(number)
  hunt = 1 + Sim.below(2)
  expect owner.ask("AT+HUNT={hunt}\r") == ok
  Board { number, key, owner, hunt }
}

// Most machines are the first board's lines.
fn plug_in(boards: [Board]) -> Machine {
  at = sim.one_of([0, 0, 0, 1])
  terminal = Terminal("+KEY={boards[at].key}")
  number = terminal.number
  Machine { terminal, number, board: boards[at].number }
}

fn Town.command(self, who: Size, line: Str) { @machines[who].terminal.send("AT{line}\r") }

fn Town.draw_dial(edit self, who: Size) {
  board = sim.one_of([0, 0, 0, 1])
  var dialed = copy @boards[board].number, hunt = @boards[board].hunt
  if Sim.below(6) == 0 {
    dialed = @machines[Sim.below(@machines.size)].number
    hunt = 0
  }

  // Nothing says whether S7 or a ring comes first in a call that never moves.
  s7 = sim.one_of([6, 12, 18, 24, 36]) + if hunt == 0 { 1 } else { Sim.below(2) }
  @command(who, "S7={s7}D{dialed}")
  @dial(who, Call { dialed, hunt, gives_up: @now + 1_000 * s7 })
}

fn Town.disconnect(edit self, who: Size) {
  @machines[who].terminal.disconnect()
  match @machines[who].line {
    :calling(_) => @stop_ringing(who)
    :ringing(caller) => @move_at_once(caller)
    :talking(other) => {
      @end_dial(other, "NO CARRIER")
      @machines[other].answers_from = @now + 1_000
    }
    :free | :off_hook => {}
  }

  @machines[who].line = :off_hook
  @machines[who].board = none
}

type Action = dial | answer | pick_up | hang_up | set_up | sign_in | set_hunt | disconnect | wait

fn Town.act(edit self, who: Size, action: Action) {
  line = @machines[who].line
  match action {
    :wait => {}
    :set_hunt => {
      edit board = @boards[Sim.below(@boards.size)]
      board.hunt = sim.one_of([0, 1, 1, 2, 3])
      expect board.owner.ask("AT+HUNT={board.hunt}\r") == ok
    }
    :disconnect => @disconnect(who)
    _ if line is :talking(_) => @disconnect(who)
    :hang_up if line is :calling(_) => {
      @machines[who].terminal.send(" ")  // Any key gives up.
      @stop_ringing(who)
      @end_dial(who, "NO CARRIER")
    }
    _ if line is :calling(_) => {}
    :dial => @draw_dial(who)
    :answer => {
      @command(who, "A")
      if line is :off_hook { @machines[who].line = :free }
      @answer(who)
    }
    :pick_up => {
      @command(who, "H1")
      @tell(who, "OK")
      if line is :ringing(caller) { @move_at_once(caller) }
      @machines[who].line = :off_hook
    }
    :hang_up => {
      @command(who, "H")
      @tell(who, "OK")
      if line is :off_hook { @machines[who].line = :free }
    }
    :set_up => {
      (s0, pace) = (Sim.below(4), sim.one_of(Pace.all))
      @command(who, "S0={s0}S37={["0N1", "6N1", "9N0"][Int(pace)]}")
      @machines[who].s0 = s0
      @machines[who].pace = pace
      @tell(who, "OK")
    }
    :sign_in => {
      board = Sim.below(@boards.size)
      @command(who, "+KEY={@boards[board].key}")
      edit machine = @machines[who]
      if machine.has_talked and machine.board != @boards[board].number {
        return @tell(who, "ERROR")
      }

      machine.board = @boards[board].number
      machine.has_talked = false
      machine.s0 = 0
      machine.pace = :usual
      @tell(who, "OK")
    }
  }
}

fn play_evening(step_count: Int) {
  boards: List<Board> = [Board("411"), Board("611")]
  machines = List.filled_by(7, _ => plug_in(boards))
  var town = Town { machines, boards }
  began = Clock.monotonic()
  for step in 1..=step_count {
    _ = tasks.sleep(began + 1ms * (step * step_time) - Clock.monotonic())
    town.pass_time(step * step_time)
    who = Sim.below(town.machines.size)
    town.act(who, sim.one_of<Action>([:dial, :set_up, :wait, sim.one_of(Action.all)]))
    _ = tasks.sleep(100ms)
    if town.machines[who].board is none { town.machines[who] = plug_in(town.boards) }

    for edit machine in town.machines {
      expect machine.terminal.receive() == machine.due
      machine.due.clear()
    }

    for board in town.boards {
      expect board.owner.ask("AT+LINES\r") == "\r\n{town.rows(board)}\r\n{ok}"
    }
  }
}

type StepCount = Int where 100 <= it <= 200

test "calls ring, move on and are missed as a plain model says" (steps: StepCount) {
  with_timed_server(() => play_evening(steps))
}
