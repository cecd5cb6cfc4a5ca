# A telephone network for old modems

A TCP server on which each connection behaves like a Hayes modem with its own telephone number. Old
terminals dial, a bulletin board's lines ring, and the call carries bytes at the speed they agree on.

    stet build
    tmp/main --listen 127.0.0.1:6400 --data data

Connect each machine by raw TCP, from an emulator's serial port, a serial bridge or `nc`. There's no
telnet negotiation and no encryption, so keys and calls can be read by anyone on the network between.

## A first call
A board claims its number once, and is shown a key. Each of its other lines, and this one after it
reconnects, sends `AT+KEY=` and that key to get the number and the stored settings.

    The board                         A caller
    AT+CLAIM=867-5309
    KEY 4Q2W…
    OK
    ATS0=1&W
    OK                                ATS37=6DT867-5309
    RING
    CONNECT 2400                      CONNECT 2400
    Welcome!                          Welcome!
                                      +++            (with a second's silence before and after)
                                      OK
                                      ATH
    NO CARRIER                        OK

A machine needn't claim anything to call or be called. `ATI` shows its line's own number, 555-xxxx,
which lasts as long as its connection. A terminal may use any parity: if its last command line had a
top bit set, its plus signs escape with or without one. A call carries all eight bits unchanged.

If the next byte after a command's return is an LF or a NUL, of any parity, and comes within 125 ms, it
isn't passed into the call. One that comes later is data.

The silences around `+++` are measured to the nearest fiftieth of a second, so with `S12=50` each needs
at least 0.99 seconds. They're timed as the bytes reach the server, so over an uneven network leave a
margin, such as 1.2 seconds. If the server runs too late to tell whether there was a silence, the plus
signs stay data.

## A board with several lines
A call rings the board's free line that was rung longest ago. With `+HUNT=n`, it moves on to the next
one when a line has had n rings, which takes 6n seconds, and at once if the line disconnects, is picked
up by `H1` or has no speed in common with the caller. It tries no line twice, and the caller hears
nothing of a move. A number starts with `+HUNT=0`, under which its calls stay on their first line.

    Line 1                  Line 2                  A caller
    AT+CLAIM=2001
    KEY 4Q2W…
    OK
    AT+HUNT=1               AT+KEY=4Q2W…;S0=1
    OK                      OK                      ATD2001
    RING
    (6 seconds pass)        RING
                            CONNECT 33600           CONNECT 33600
    AT+LINES
    5550001 FREE 1
    5550002 CALL 0
    OK

**Make n at least as large as every line's S0.** The move takes the place of ring n + 1, so a line
with a larger S0 only answers when the call has nowhere else to go. With `S0=2`, use `+HUNT=2` or more.
Software that sends `ATA` itself has 6n seconds from the first RING. Keep n small too, since each line
that fails takes 6n seconds of the caller's S7, which is usually 50.

`+LINES` shows each line's own number, whether it's FREE, RINGING, DIALING, OFFHOOK or in a CALL, and
its *misses*. Those are the calls that have stopped ringing it since it was last in a connected call,
so a line whose count keeps growing is the one that fails. To watch from a terminal that takes no
calls, send `ATH1+KEY=` and the key.

## Storing settings after a call
A modem can't tell a command from a caller's words that its machine is repeating. So a line with a
claimed number is *locked* if it has been in a connected call, dialed or answered, at any moment since
it last gave that number's key or claimed it. On a locked line:
- `&W` stores nothing. It gets ERROR, unless the active settings already equal the stored ones, so a
  setup string that's repeated after every call still gets OK.
- `+HUNT=n` gets ERROR, unless n is the value already. `+HUNT?` and `+LINES` still work.
- `+CLAIM`, and `+KEY=` with any other key, get ERROR. No key is shown, no claim is used up, and the
  line keeps its number.
- Setting S3 or S5 gets ERROR, unless the value is that register's active or stored one. Otherwise a
  caller could change how your next command is read.
- The commands before the refused one have run, and those after it don't.

To store settings, send `ATH0H1` and give the key again. That loads the stored settings, so put the
changes after it, as in `AT+KEY=4Q2W…;S37=6&W`, and then send `ATH` to take calls. Only the key
unlocks a line, and not one that `A/` repeats. A line with no claimed number is never locked.

## Advice to boards
A caller can fool a board whose software echoes, or looks for NO CARRIER. As on a real modem, an echo
can still run any command that the lock doesn't refuse: it can hang up, dial, or change the active
settings, which `ATZ` restores. So set S2 to a key that the board never echoes.

S0 answers nothing for one second after a call ends on that line, counted from its NO CARRIER or its own
hang-up, so that what the board is still sending doesn't reach the next caller. Meanwhile the line is
free, rings and takes commands, and `A` and `D` don't wait. **Whatever reaches the server after that
second can go to the next caller.** So before you type a key, send `ATH0H1`, which hangs up and keeps the
line busy until `ATH`.

Have each line send `AT+KEY=` just once, before it sets S0, and not after every call. A caller who
fakes NO CARRIER would be sent the key, and after a real one, a late echo would find the line unlocked.

Set S30, so that a caller who walks away doesn't keep a line. `ATS30=30&W` hangs up after five quiet
minutes, which leaves time to read a long page. A byte of data in either direction starts that time
again, so a board that keeps redrawing a clock is never quiet. Commands don't, and a change to S30 only
counts from the next CONNECT. Both machines get any bytes that were waiting, and then NO CARRIER. A
busy server may hang up late, since it first looks for data that came in time.

A machine that's 64 KB ahead of its call, which is 20 seconds at the top speed, can't escape until the
far end catches up. Its `+++` and `ATH` are data, and a caller who's in command mode or isn't reading
may never catch up. Disconnecting then can lose its bytes: if it's over 128 KB ahead and is sent
anything afterwards, its own system can drop the excess. The old line stays taken until the far end
catches up or hangs up, but a board that reconnects and gives its key gets a free line at once. S30
also ends such a call if the far end takes nothing, and then only the first 64 KB is delivered.

On a slow serial port, set S37 to match, or results will wait behind a long backlog. S30 can't see a
machine work through that backlog, and may take the call for a quiet one.

## Commands
| Command | What it does |
|-|-|
| `D` *number* | Dials. Any of `()-.`, pauses, `T`, `P` and `*70` are ignored, and any key gives up |
| `A`, `O` | Answers; goes back to the call after `+++` |
| `H0`, `H1` | Hangs up; takes the line off the hook, so that it's busy |
| `E`, `Q`, `V`, `X` | Echo; no results; results as words or digits; which results are used |
| `S`*n*`=`*v*, `S`*n*`?` | Sets or shows a register |
| `&W`, `Z`, `&F`, `&V` | Stores the settings; hangs up and restores them; loads the factory's; shows them |
| `I` | Shows the line's number, and the claimed one |
| `+CLAIM=`*number* | Claims a free number of 3 to 15 digits, other than 555-xxxx, and shows its key |
| `+KEY=`*key* | Makes this a line of that key's number, loads its stored settings, and unlocks it |
| `+HUNT=`*n*, `+HUNT?` | Saves or shows the claimed number's rings for each line, from 1 to 9, or 0 for no moves |
| `+LINES` | Lists the claimed number's lines. It has to come last |
| `A/` | Repeats the last line, with no AT |

| Register | Meaning | At first |
|-|-|-|
| S0, S1 | The ring to answer on, or 0 for never; the rings so far | 0, 0 |
| S2, S12 | The escape key, or over 127 for none; its silence, in fiftieths of a second | 43, 50 |
| S3, S4, S5 | Return, line feed and backspace | 13, 10, 8 |
| S7 | Seconds to wait for an answer | 50 |
| S30 | How long a call may stay quiet before it's hung up, in tens of seconds, or 0 for no limit | 0 |
| S37 | The top speed: 3 is 300, 5 is 1200, 6 is 2400, 8 is 4800, 9 is 9600, 11 is 14400, 13 is 19200, 17 is 28800, and 19 or 0 is 33600. `N0` refuses a slower one | 0 |

The other registers, and the usual init-string switches such as `M0`, `&C1` and `&K3`, are
remembered and have no effect. NOTES.md has the finer rules.

## What's proved
Each connection has a *modem*. They all share one *switchboard*, which holds the lines and the calls.

**Busy and hunting** (src/switchboard.stet, src/modem_calls.stet)
- A modem reports BUSY only if the switchboard does, which is only if the number has lines and all
  are taken. Dialing rings that number's free line that was rung longest ago, and disturbs no other.
- Hanging up and losing the carrier free a line, unless it's ringing, and unplugging removes it. A
  modem hangs up after `H`, after `Z`, and after a dial that gets BUSY or NO ANSWER at once.
  Sending, receiving and signing in take and free no line.
- A line that takes a claimed number gets no new calls for its last one. A new line has none.

**Moving on** (the same files)
- A call rings one line at a time. Each was free and one of the dialed number's when it began to ring,
  and none is rung twice.
- A call keeps the hunt setting and the S7 that it was dialed under. With 0, or to a 555 number, it
  never moves.
- When the switchboard is asked to move a call that has had its 6n seconds, the call goes to its next
  line. If there's none it stays, and is due again in 6 seconds. That it's asked in time is only tested.
- It also moves when its line is unplugged, is picked up or answers with no speed in common, and ends
  if there's no next line then. Once S7 has run out, it rings no new line.
- The switchboard lists all of a number's lines and no others, each with its state and its misses.
  Those go up by one just when a call stops ringing the line without connecting, and go to 0 just when
  a call connects. The rows' order and wording are only tested.

**Calls** (src/switchboard.stet, src/speeds.stet, src/profile.stet)
- A call has two ends, which know only each other. A modem sends, receives and hangs up only on its
  own line, and the switchboard can't panic.
- The switchboard keeps none of a call's bytes for the next call.
- After a call, S0 answers only once the modem has found that it has taken its machine's input up to a
  second later. That this finding is right, and that S0 then does answer, are only tested.
- Both ends have the same speed. It's the fastest that S37 and `N` allow at both, and there's none
  only if they have none in common.
- A half-typed command is forgotten when a call connects.

**Quiet calls** (src/switchboard.stet, src/exchange.stet, src/modem_calls.stet, src/link.stet)
- When the server looks for quiet calls, it hangs up each one that has been quiet for as long as
  either end's S30 says, by a time that both modems say they've caught up to, and no other. It ends none
  for an S30 of 0, changes no line that isn't in a call, and drops no bytes that are waiting in the call.
  That it looks in time, and that a modem which says it has caught up has no data waiting, are only
  tested.
- A modem gives the switchboard its S30 when it connects and when `O` goes back to a call, and at no
  other time. That starts its own quiet time, and no S30 from an earlier call counts.
- Both ends' time starts again when a modem reads a byte of data, passes on plus signs that it had
  delayed, or takes a byte out of the call for its machine. No command but `O` starts it again, and
  nor do other calls.

**Escaping** (src/escape.stet, src/link.stet, src/modem.stet, src/talk.stet)
- A modem that's online goes to command mode exactly when three escape keys, and nothing else, come
  between two silences that it has noticed, and it read each key too soon after the last for there to
  have been another. It then says OK, and its call stays up.
- It passes every other byte that it reads online to the call, unchanged, once and in order, and runs
  none as a command. It leaves out only one LF or NUL, while it's waiting for the end of a command's line.
  That it waits for 125 ms is only tested.
- It notices a silence only by finding that no input is waiting. That it looks in time is only tested,
  and `+++` is data when the server runs too late for that. It notices none while its machine is 64 KB
  ahead (see the advice to boards).
- After each CONNECT it listens for S2's key and S12's silence, less a hundredth of a second, counted
  from the machine's last byte. The key also counts with its top bit set exactly when the last command
  line was found to have such a bit. Finding that bit is only tested.

**Delivery** (the same files, and src/modem_calls.stet)
- Sent bytes go only to the far end, which receives them once each and in order, even after the
  sender hangs up. It can't lose its carrier until it has received them all.
- Its modem doesn't leave the call by itself before then, even if S30 has hung up. It gives its machine
  each byte that it receives, with NO CARRIER after the last.
- If a machine has no room for its bytes, its modem keeps up to 4 KB in order and offers them again,
  without waiting for the machine to type. It drops them only if the connection has broken.
- An online machine's bytes are still read after a write to it has failed. That relies on `+CLAIM`
  never leaving a machine online, which is only tested.

**Numbers and keys** (src/directory.stet, src/modem.stet)
- No change to the saved data removes a claimed number or changes its key. That's also checked on
  every save.
- A key opens a number exactly when its hash is the one saved for that number. A line gets a number
  only by claiming it or giving its key.
- `&W` and `+HUNT=n` change nothing of another number's, and neither changes what the other saves. A
  new number's hunt setting is 0.
- Saving a claimed number, its settings or its hunt setting succeeds only once that's on disk. That the
  machine's OK always waits for this is only tested.
- A locked line's `&W` saves nothing, and succeeds only if each switch and register but S1 has its
  stored value. Its `+HUNT=n` saves nothing, and succeeds only if n is the value already.
- No command on a locked line gives S3 or S5 a value other than its active, stored or factory one.
- A line with a claimed number is locked during a call, and stays so until it signs in to that number
  on a command line that `A/` didn't repeat. Until then it stores nothing, claims nothing and keeps
  its number.
- Looking up a number, or some other key, reveals nothing of that number's key or stored settings,
  timing aside. It does show that the number is taken, and how its calls hunt. This doesn't protect a
  key that a board sends just as a call connects, which goes to the caller as data.

### Where the proofs stop
Each proof is about one step of a modem or of the switchboard. That the two agree through a whole call
is only tested. So is src/exchange.stet's job of passing a modem's requests on, with the right time, and
waking the far end. The proofs trust Stet's listener and store.

A byte counts as sent only once the server has read it. So the proofs say nothing about bytes that TCP
loses, or about those beyond the first 64 KB that a machine is ahead. Those can be lost if it disconnects
or S30 ends the call, and the far end then gets an ordinary NO CARRIER (see the advice to boards).

## What's only tested
- Reading AT commands and numbers, which step each command runs, and the words and digits of results.
- When things happen: ringing, moving on, pacing, hanging up a quiet call, and waking to look for a
  silence.
- That a machine's echo of a call's last bytes isn't run as a command, if it comes within a second,
  however late the server reads it. And that a machine which never stops sending still gets NO CARRIER.
- That a key does unlock a line, and that a locked line's other commands still work.
- That a machine which reads slowly is still heard, and in the end gets all the rest.
- What the machines are told when a call moves, and that it moves even if neither is reading.
- That S30 hangs up even if a machine isn't reading, cuts no escape short, and spares a call whose data
  came while the server was busy or paused.
- The limits on connections and claims, and that data from before `+HUNT` still opens.
- That the listener hands over all of a machine's last bytes after a reset, and that numbers and
  settings survive crashes.
- That no reply to a stranger depends on a key, a stored profile or another's call.

src/main.tests runs the server on a simulated network, clock and disk. Five of its tests compare it
with plain models: src/traffic.tests draws timed traffic and hang-ups from both ends of a call,
src/dialing.tests draws commands for four machines, src/hunting.tests draws timed calls to boards
whose lines come and go, src/locking.tests draws one machine's calls, keys and settings, and
src/quiet.tests draws calls with long pauses under S30. test/calls.py runs the built server with real
sockets, 450 machines at once and floods, test/boards.py with a board of 4,999 lines, test/quiet.py
with 2,500 calls that go quiet together, and test/busy.py while it's paused or 1,000 machines keep it
busy. slow/long_calls.py, which is run by hand, does so for calls that take minutes.
