// One machine's modem. It's given what the machine sends, and collects what to send back.
import ./command_line { CommandLine, EditingKeys }
import ./commands { Command }
import ./exchange { Jack }
import ./numbers
import ./profile { Profile }
import ./results { Result }

pub unique type Modem {
  jack: Jack,
  settings: Profile = profile.factory(),
  stored: Profile = profile.factory(),  // what AT&W stored, for ATZ
  editor: CommandLine = CommandLine(),
  output: List<u8> = [],
}

pub fn Modem.new(take jack: Jack) -> Modem { Modem { jack } }

// ## Output

pub fn Modem.take_output(edit self) -> List<u8> { replace(edit @output, []) }

fn Modem.report(edit self, result: Result) { @output.append(results.format(result, @settings)) }

fn Modem.show(edit self, lines: [Text]) { @output.append(results.format_lines(lines, @settings)) }

// ## Commands

// Takes the machine's bytes up to the end of one command line, and returns how many it took.
pub fn Modem.take_input(edit self, input: [u8]) -> Size {
  keys = EditingKeys {
    enter: @settings.register(profile.enter_key),
    backspace: @settings.register(profile.backspace_key),
  }

  for at, byte in input {
    if @settings.is_on(:echo) { @output.push(byte) }
    match @editor.press(byte, keys) else continue {
      :line(line) => @run_line(line)
      :too_long => @report(:error)
    }

    return at + 1
  }

  input.size
}

fn Modem.run_line(edit self, line: [u8]) {
  parsed = commands.parse(line) else return @report(:error)
  for command in parsed { @run(command) }
  @report(:ok)
}

fn Modem.run(edit self, command: Command) {
  match command {
    :set(switch, value) => @settings.set(switch, value)
    :set_register(register, value) => @settings.set_register(register, value)
    :show_register(register) => @show([@settings.register(register).zero_pad(3)])
    :show_identity => @show([numbers.of_line(@jack.line)])
    :show_profile => @show(@settings.describe())
    :reset => @settings = @stored
    :load_factory => @settings = profile.factory()
    :store => @stored = @settings
    :nothing => {}
  }
}
