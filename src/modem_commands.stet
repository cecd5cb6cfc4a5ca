// Runs a machine's command lines.
part of modem

// What follows a command. With `:result_later`, the line's result comes when its work has ended.
type Outcome = next_command | result(Result) | result_later

fn Modem.run_line(edit self, line: [u8], is_repeated: Bool) {
  claim before Modem.report(_, said) { said is not :busy or Exchange.dial returned :busy }
  claim if (old self).held() == [] { @held() == [] }

  parsed = commands.parse(line) else return @report(:error)
  for command in parsed {
    invariant if (old self).locked_to() is some(number) {
      @locked_to() == number or (not is_repeated and has_signed_in(number))
    }

    invariant @puts_off_answer(old self)
    invariant if (old self).held() == [] { @held() == [] }

    match @run(command, is_repeated) {
      :next_command => {}
      :result(result) => return @report(result)
      :result_later => return
    }
  }

  @report(:ok)
}

fn Modem.run(edit self, command: Command, is_repeated: Bool) -> Outcome {
  claim if command is :hang_up | :reset { Exchange.hang_up(@line()) called }
  claim (result is :result(:busy)) == Exchange.dial returned :busy
  claim if (old self).held() == [] { @held() == [] }

  // The far end can't choose the keys with which a locked line's next command will be read.
  claim if (old self).is_locked() {
    is_owners_choice(3, @settings, old @settings) and is_owners_choice(5, @settings, old @settings)
  }

  match command {
    :set(switch, value) => @settings.set(switch, value)
    :set_register(register, value) => return @set_register(register, value)
    :show_register(register) => @show([@shown_settings().register(register).zero_pad(3)])
    :show_identity => @show(@identity())
    :show_profile => @show(@shown_settings().describe())
    :reset => {
      @hang_up()
      @settings = @stored_profile()
    }
    :load_factory => @settings = profile.factory()
    :store => return @store_profile()
    :sign_in(key) => return @sign_in(key, is_repeated)
    :claim_number(number) => return @begin_claim(number)
    :set_hunt(rings) => return @store_hunt(rings)
    :show_hunt => {
      subscription = @subscription else return :result(:error)
      @show(["HUNT {directory.hunt_setting(subscription.number)}"])
    }
    :show_lines => {
      subscription = @subscription else return :result(:error)
      @show(Exchange.list_lines(subscription.number).map(row => describe(row)))
    }
    :dial(number) => return @dial(number)
    :answer => return :result(@answer())
    :go_online => return :result(@go_online())
    :hang_up => @hang_up()
    :pick_up => Exchange.pick_up(@line())
    :nothing => {}
  }

  :next_command
}

// S1 counts the rings, whatever was written to it.
fn Modem.shown_settings(self) -> Profile {
  var shown = copy @settings
  shown.set_register(profile.ring_count, @ring_count())
  shown
}

fn Modem.identity(self) -> List<Text> {
  var lines: List<Text> = ["LINE {numbers.of_line(@line())}"]
  if @subscription is some(subscription) { lines.push("NUMBER {subscription.number}") }
  lines
}

fn describe(row: Row) -> Text {
  "{numbers.of_line(row.line)} {state_name(row.state)} {row.misses}"
}

table state_name(state: State) -> Str {
  :on_hook                     => "FREE"
  :ringing(_)                  => "RINGING"
  :calling(_)                  => "DIALING"
  :off_hook or :unanswered     => "OFFHOOK"
  :talking(_, _) or :ending(_) => "CALL"
}
