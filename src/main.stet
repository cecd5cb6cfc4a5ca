// modems --listen HOST:PORT [--data DIR]
//
// A telephone network for old computers, on which each TCP connection is a modem.
import cli
import net
import system
import tasks
import server/listener
import server/saved_state
import ./directory { database }
import ./exchange { Exchange }
import ./modem { Modem }
import ./talk

// A call's bytes come and go only by these, whose claims account for each one.
claim never uses Exchange.send except [Modem.take_input, Modem.note_silence, Modem.take_last_input]
claim never uses Exchange.receive except [Modem.advance]
claim never uses Exchange.lose_carrier except [Modem.advance]
claim never uses Modem.drop_output except [talk.send_output, talk.flush_output]

// A modem is told of a silence only as it's found.
claim never uses Modem.note_silence except [talk.finish_turn]
claim never uses Modem.catch_up except [talk.finish_turn]

// S30 is read only at a CONNECT, and only its timer acts on it.
claim never uses Exchange.start_quiet_time except [Modem.connect, Modem.go_online]
claim never uses Exchange.end_quiet_calls except [exchange.run_timers]

// Only a modem changes what's saved, so nothing gets around its lock.
claim never uses directory.Subscription.store_profile except [Modem.take_input]
claim never uses directory.Subscription.store_hunt except [Modem.take_input]
claim never uses directory.claim_number except [Modem.finish_claim]

data Options is cli.Cli {
  listen: net.Address,  // where machines connect
  data: cli.File?,      // the folder that holds the claimed numbers (data by default)
}

fn serve(address: net.Address) {
  with Exchange = exchange.new() {
    has_listened = listener.serve(
      address.host,
      address.port,
      talk.options,
      port => Console.line("listening on {address.line_with_port(port)}"),
      connection => talk.handle_connection(edit connection),
      talk.send_goodbye,
      background: () => exchange.run_timers(),
    )
    if not has_listened { tasks.quit(1) }
  }
}

// The exit code is 2 for a bad option, 3 if the data is in use, 4 if it's damaged, and 1 for any
// other failure.
fn main() {
  system.private_file_modes()
  options = cli.read<Options>("modems")
  data: Path = options.data?.path() else "data"
  with saved_state.Store = database.open_in(data) {
    database.upkeep().run(() => serve(options.listen))
  }
}
