// Parses what follows the AT on a command line.
import ./numbers { HuntRings, Number }
import ./profile { Switch }

pub type Command =
  | set(Switch, u8)
  | set_register(u8, u8)
  | show_register(u8)
  | show_identity
  | show_profile
  | reset
  | load_factory
  | store
  | sign_in(key: Text)
  | claim_number(Number)
  | set_hunt(HuntRings)
  | show_hunt
  | show_lines
  | dial(Number?)  // This is none if what was dialed can't be a number.
  | answer
  | go_online
  | hang_up
  | pick_up
  | nothing

// Returns none if any part of the line is wrong, so that such a line changes nothing.
pub fn parse(line: [u8]) -> List<Command>? {
  var parser = Parser { text: line.upper_ascii().filter(byte => byte != ' ') }
  var commands = List<Command>()
  while not parser.rest().is_empty() { commands.push(try parser.command()) }
  commands
}

type Parser { text: List<u8>, at: Size = 0 }

fn Parser.rest(self) -> [u8] { @text[@at..] }

// Moves past `prefix`, if that comes next.
fn Parser.accept(edit self, prefix: Str) -> Bool {
  if not @rest().starts_with(prefix) { return false }
  @at += prefix.size
  true
}

// Reads a number up to `max`. A missing one means 0, as in ATE.
fn Parser.value(edit self, max: u8) -> u8? {
  start = @at
  @at = @text.skip(start, ascii_set("0123456789"))
  if @at == start { return 0 }
  value = try u8.of(try @text[start..@at].parse_digits(10))
  if value <= max { value } else { none }
}

// Returns `command` after reading a value that makes no difference to it.
fn Parser.with_value(edit self, max: u8, take command: Command) -> Command? {
  _ = try @value(max)
  command
}

// Returns `command` if nothing follows it.
fn Parser.last(self, take command: Command) -> Command? {
  if @rest().is_empty() { command } else { none }
}

fn Parser.command(edit self) -> Command? {
  if @accept("+") { return @extended_command() }
  if @accept("S") { return @register_command() }
  if @accept("A") { return @last(:answer) }
  if @accept("O") { return @last(try @with_value(1, :go_online)) }
  if @accept("D") { return @dial_command() }
  if @accept("H") {
    return if (try @value(1)) == 0 { :hang_up } else { :pick_up }
  }

  if @accept("I") { return @with_value(9, :show_identity) }
  if @accept("Z") { return @with_value(0, :reset) }
  if @accept("&F") { return @with_value(2, :load_factory) }
  if @accept("&V") { return @with_value(0, :show_profile) }
  if @accept("&W") { return @with_value(0, :store) }
  if @accept("T") or @accept("P") { return :nothing }  // Tone and pulse dialing are the same here.

  for switch in Switch.all {
    if @accept(switch.letters) { return :set(switch, try @value(switch.max)) }
  }

  none
}

fn Parser.register_command(edit self) -> Command? {
  register = try @value(255)
  if @accept("?") { return :show_register(register) }
  if not @accept("=") { return none }
  value = try @value(255)
  if profile.register_allows(register, value) { :set_register(register, value) } else { none }
}

// These choose tone or pulse dialing, or pause, so they make no difference here.
const dial_modifiers = ascii_set("TPW,@!")

// A dial command takes the rest of the line.
fn Parser.dial_command(edit self) -> Command? {
  dialed = try @rest().filter(byte => not dial_modifiers.has(byte)).into_text()
  @at = @text.size
  if dialed.is_empty() or dialed.has(';') { return none }  // Those are for voice calls.
  :dial(numbers.parse(dialed.trim_prefix("*70")))          // *70 turned off call waiting.
}

// An extended command runs to a semicolon, or to the end of the line.
fn Parser.extended_command(edit self) -> Command? {
  text = try copy @rest().cut(';').0.utf8()
  @at += text.size
  _ = @accept(";")
  match text.cut('=') {
    ("FCLASS", some("0")) => :nothing  // This asks for data calls, and there are no others.
    ("KEY", some(key)) => :sign_in(key)
    ("CLAIM", some(number)) => @last(:claim_number(try numbers.parse(number)))
    ("HUNT", some(rings)) => :set_hunt(try HuntRings.of(try rings.parse_digits(10)))
    ("HUNT?", none) => :show_hunt
    ("LINES", none) => @last(:show_lines)
    else => none
  }
}
