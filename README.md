# A telephone network for old modems

Old terminal programs and bulletin boards expect a dial-up modem. This server stands in for the modems
and the telephone network between them. Each machine connects to it by TCP, and gets a Hayes modem with
its own telephone number. A caller dials, one of the board's lines rings, and the call carries bytes at
the speed that the two agree on.

## Starting the server

    stet build
    tmp/main --listen 127.0.0.1:6400 --data data

The server is ready when it prints `listening on 127.0.0.1:6400`, and Ctrl-C stops it. Connect each machine
by raw TCP, from an emulator's serial port, a serial bridge or `nc`. There's no telnet negotiation.

The data folder holds each claimed number, with a hash of its key, its stored settings and its hunt
setting. Calls, and the keys themselves, are never saved. The folder is `data` unless you name another,
and its `state.*` files belong together.

A first start creates that folder and logs three warnings, none of which is a failure.
- The `app` and `journal` lines say that there was no data, so the server has started with none. If you see
  them later, check the folder's path. Once you have data, set `DATA_THERE=1` in the environment, and the
  server will refuse to start without it.
- The `backup` line says that the server knows of no backup, and comes at every start. To make one, copy
  the folder while the server is stopped. `BACKUP_SENT=none` turns the warning off.

| Exit code | What it means |
|-|-|
| 0 | The server was asked to stop, and did. |
| 2 | An option or a setting is missing or wrong. |
| 3 | Another server is using the data folder. |
| 4 | The data is damaged. |
| 101, 102, 143 | The server crashed, ran out of memory, or was stopped in the middle of a write. |
| 1 | Something else failed, as when the port is in use. |

## A first call
With the server running, paste this into bash in another window. It plays both a board and its caller,
and takes about eight seconds.

```bash
exec 3<>/dev/tcp/127.0.0.1/6400                      # The board connects.
exec 4<>/dev/tcp/127.0.0.1/6400                      # So does a caller.
printf 'AT+CLAIM=867-5309\r' >&3                     # The board claims a number.
printf 'ATS0=1S2=1&W\r' >&3; sleep 1                 # It stores its settings.
printf 'ATS37=6DT867-5309\r' >&4; sleep 1            # The caller dials, at up to 2400 bps.
printf 'Welcome!\r\n' >&3; sleep 1                   # The board greets the caller.
printf '+++' >&4; sleep 2                            # The caller escapes to command mode.
printf 'ATH\r' >&4; sleep 1                          # It hangs up.
show() { while read -r -t 1 line; do echo "$line"; done | tr -d '\r' | grep .; }
show <&3; echo; show <&4
```

It shows what the board was told, and then what the caller was. Each modem echoes its commands, and your
key will be different.

    AT+CLAIM=867-5309
    KEY VHIDLGN2J44QLHNPSVSCMW7TI4
    OK
    ATS0=1S2=1&W
    OK
    RING
    CONNECT 2400
    NO CARRIER

    ATS37=6DT867-5309
    CONNECT 2400
    Welcome!
    OK
    ATH
    OK

`S0=1` has the board answer on the first ring, and `S2=1` makes Ctrl-A its escape key. The caller keeps
the usual one, so `+++` with a second's silence on both sides gets it to command mode.

A board claims its number only once, so **keep the key**. Each of its other lines, and this one after it
reconnects, sends `AT+KEY=` and that key to get the number and the stored settings. To run the example
again, choose another number.

A terminal may use any parity, and needn't claim anything to call or be called. `ATI` shows its line's own
number, 555-xxxx, which lasts as long as its connection.

## Commands
| Command | What it does |
|-|-|
| `D` *number* | Dials. Any of `()-.`, pauses, `T`, `P` and `*70` are ignored, and any key gives up |
| `A`, `O` | Answers; goes back to the call after `+++` |
| `H0`, `H1` | Hangs up; takes the line off the hook, so that it's busy |
| `E`, `Q`, `V`, `X` | Echo; no results; results as words or digits; which results are used |
| `S`*n*`=`*v*, `S`*n*`?` | Sets or shows a register |
| `&W`, `Z`, `&F`, `&V` | Stores the settings; hangs up and restores them; loads the factory's; shows them |
| `I` | Shows the line's number, and the claimed one |
| `+CLAIM=`*number* | Claims a free number of 3 to 15 digits, other than 555-xxxx, and shows its key |
| `+KEY=`*key* | Makes this a line of that key's number, loads its stored settings, and unlocks it |
| `+HUNT=`*n*, `+HUNT?` | Saves or shows the claimed number's rings for each line, from 1 to 9, or 0 for no moves |
| `+LINES` | Lists the claimed number's lines |
| `A/` | Repeats the last line, with no AT |

| Register | Meaning | At first |
|-|-|-|
| S0, S1 | The ring to answer on, or 0 for never; the rings so far | 0, 0 |
| S2, S12 | The escape key, or over 127 for none; its silence, in fiftieths of a second | 43, 50 |
| S3, S4, S5 | Return, line feed and backspace | 13, 10, 8 |
| S7 | Seconds to wait for an answer | 50 |
| S30 | How long a call may stay quiet before it's hung up, in tens of seconds, or 0 for no limit | 0 |
| S37 | The top speed: 3 is 300, 5 is 1200, 6 is 2400, 8 is 4800, 9 is 9600, 11 is 14400, 13 is 19200, 17 is 28800, and 19 or 0 is 33600. `N0` refuses a slower one | 0 |

`A`, `O`, `+CLAIM` and `+LINES` have to come last in their line. The other registers, and the usual
init-string switches such as `M0`, `&C1` and `&K3`, are remembered and have no effect.

## Running a board
### Several lines
A call rings the board's free line that was rung longest ago. With `+HUNT=n`, it moves on to the next one
when a line has had n rings, which takes 6n seconds. It moves at once if the line disconnects, is picked
up by `H1` or has no speed in common with the caller. It tries no line twice, and the caller hears nothing
of a move. A number starts with `+HUNT=0`, under which its calls stay on their first line.

**Make n at least as large as every line's S0.** The move takes the place of ring n + 1, so a line with a
larger S0 only answers when the call has nowhere else to go. Software that sends `ATA` itself has 6n
seconds from the first RING. Keep n small too, since each line that fails takes 6n seconds of the caller's
S7.

`+LINES` shows a row such as `5550001 FREE 1` for each line. That's its own number, whether it's FREE,
RINGING, DIALING, OFFHOOK or in a CALL, and its *misses*. Those are the calls that have stopped ringing it
since it was last in a connected call, so a line whose count keeps growing is the one that fails. To watch
from a terminal that takes no calls, send `ATH1+KEY=` and the key.

### Storing settings after a call
A modem can't tell a command from a caller's words that its machine is repeating. So a line with a claimed
number is *locked* if it has been in a connected call, dialed or answered, since it last gave that number's
key or claimed it. A locked line refuses some commands. Those before the refused one have run, and those
after it don't.
- `&W` stores nothing. It gets ERROR unless the active settings already equal the stored ones, so a setup
  string can be repeated after every call.
- `+HUNT=n` gets ERROR unless n is the value already.
- `+CLAIM` gets ERROR, and so does `+KEY=` with any other key. No key is shown, no claim is used up, and the
  line keeps its number.
- Setting S3 or S5 gets ERROR unless the value is that register's active or stored one.

To store settings, send `ATH0H1`, which hangs up and keeps the line busy, so that no caller is sent your
key. Then give the key again. That loads the stored settings, so put the changes after it, as in
`AT+KEY=VHID…;S37=6&W`. Send `ATH` to take calls again. Only the key unlocks a line, and not one that `A/`
repeats.

### Advice
- **Set S2 to a key that the board never echoes.** Otherwise a caller can get the board to escape, and to
  repeat any command that the lock doesn't refuse. That can hang up, dial, or change the active settings,
  which `ATZ` restores.
- **Have each line send `AT+KEY=` just once, before it sets S0.** A call that connects just then gets the
  key as data. Don't send it after every call: a caller who fakes NO CARRIER would be sent the key, and
  after a real one, a late echo would find the line unlocked.
- **Set S30, so that a caller who walks away doesn't keep a line.** `ATS30=30&W` hangs up after five quiet
  minutes, which leaves time to read a long page. A byte of data in either direction starts that time
  again, so a board that keeps redrawing a clock is never quiet. Commands don't, and a change to S30 only
  counts from the next CONNECT. Both machines get any bytes that were waiting, and then NO CARRIER.
- **On a slow serial port, set S37 to match.** Otherwise results wait behind a long backlog, and S30 may
  take the call for a quiet one while the machine works through it. A board can then also echo a call's
  last bytes over a second late, so that the echo is run as a command, whatever its S2.

## Limits
- Nothing is encrypted, so anyone on the network between can read keys and calls.
- S0 answers nothing for one second after a call ends on that line, counted from its NO CARRIER or its own
  hang-up. Meanwhile the line is free, rings and takes commands, and `A` and `D` don't wait. **Whatever
  reaches the server after that second can go to the next caller.**
- The silences around `+++` are measured to the nearest fiftieth of a second, so with `S12=50` each needs at
  least 0.99 seconds. They're timed at the server, so over an uneven network leave a margin, such as 1.2
  seconds. If the server runs too late to tell whether there was a silence, the plus signs stay data.
- A call carries all eight bits unchanged, with one exception. If the next byte after a command's return
  is an LF or a NUL, of any parity, and comes within 125 ms, it isn't passed into the call.
- After a line that's too long, `A/` repeats the line before it.
- A busy server may hang up late for S30, since it first looks for data that came in time.
- A machine that's 64 KB ahead of its call, which is 20 seconds at the top speed, isn't read until the far
  end catches up. A caller who's in command mode or isn't reading may never do so.
  - Meanwhile the machine can't escape, so its `+++` and `ATH` are data.
  - If it disconnects, its line stays taken until the far end catches up or hangs up. A board that
    reconnects and gives its key gets a free line at once.
  - If it disconnects when it's over 128 KB ahead, and is then sent anything, its own system can drop the
    excess. If the far end takes nothing, S30 ends the call, and only the first 64 KB is delivered. Either
    way the far end gets an ordinary NO CARRIER.

NOTES.md has the finer rules.

## What's proved
Each connection has a *modem*, and they all share one *switchboard*, which holds the lines and the calls.
Each proof is about one step of a modem or of the switchboard, and trusts Stet's listener and store. A byte
counts as sent only once the server has read it.

- **Busy.** A modem reports BUSY only if the switchboard does, which is only if the number has lines and all
  are taken. A dial rings the free line that was rung longest ago, and disturbs no other. Hanging up frees a
  line, unless it's ringing.
- **Moving on.** A call rings one line at a time. Each was free and one of the dialed number's when it began
  to ring, and none is rung twice. A call that hunts goes to its next line, if it has one and S7 hasn't run
  out, when its line drops out or the switchboard is asked to move it once it's due. The switchboard lists
  just a number's own lines, with their states and misses.
- **Calls.** A call has two ends, which know only each other and have the fastest speed that both allow.
  The switchboard keeps none of its bytes for the next call, and can't panic. After a call, S0 answers only
  once the modem has found that it has taken its machine's input up to a second later.
- **Quiet calls.** When the server looks for them, it hangs up just the calls that have been quiet for as
  long as either end's S30 says, as far as both modems' reports show. It drops no bytes that are waiting in
  the call. Data that a modem reads or delivers starts the quiet time again, and no command but `O` does.
- **Escaping.** An online modem goes to command mode exactly when three escape keys, and nothing else, come
  between two silences that it has noticed, each key too soon after the last for another silence. The call
  stays up. Apart from a command's LF or NUL, it passes every other byte that it reads online to the call,
  unchanged, once and in order, and runs none as a command.
- **Delivery.** Sent bytes go only to the far end, which receives them once each and in order. It can't lose
  its carrier until it has received them all. Its modem gives its machine each byte that it receives, with
  NO CARRIER after the last.
- **Numbers and keys.** No change to the saved data removes a claimed number or changes its key. A line gets
  a number only by claiming it or giving its key, and saves nothing for any other number. A save succeeds
  only once it's on disk. Looking up a number, or some other key, reveals nothing of that number's key or
  stored settings, timing aside.
- **The lock.** A call locks a line that has a claimed number, until it gives that number's key on a line
  that `A/` didn't repeat. Until then it stores nothing, claims nothing and keeps its number, and no command
  gives S3 or S5 a value other than its active, stored or factory one.

## What's only tested
Everything else is at most tested, and that includes these things.
- The modems and the switchboard agree through a whole call, and each modem's requests reach the
  switchboard with the right time, and wake the far end.
- Commands and numbers are read rightly, with their parity, and results and `+LINES` are worded rightly.
- Things happen on time: ringing, answering, moving on, pacing, hanging up a quiet call, looking for a
  silence and waiting for a line feed.
- A modem has really caught up when it says so. So however late the server runs, an echo that comes within a
  second isn't run as a command, and S30 spares a call whose data came in time.
- A machine that reads slowly is still heard, and gets all the rest. One that doesn't read, or never stops
  sending, doesn't hold up a move or a hang-up. A machine's last bytes are still read after a reset.
- A key does unlock a line, and a locked line's other commands still work.
- OK waits for each save, numbers and settings survive crashes, and older data still opens.
- The limits on connections and claims hold, and no reply to a stranger depends on a key, a stored profile or
  another's call.

`stet prove` checks the proofs. `stet test --scripts` runs the server on a simulated network, clock and disk,
compares it with five plain models, and then tries the built server on real sockets with up to 5,000
machines.
