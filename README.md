# A telephone network for old modems

A TCP server on which each connection behaves like a Hayes modem with its own telephone number. Old
terminals dial, a bulletin board's lines ring, and the call carries bytes at the speed they agree on.

    stet build
    tmp/main --listen 127.0.0.1:6400 --data data

Connect each machine by raw TCP, from an emulator's serial port, a serial bridge or `nc`. There's no
telnet negotiation and no encryption, so keys and calls can be read by anyone on the network between.

## A first call
A board claims its number once, and is shown a key. Each of its other lines, and this one after it
reconnects, sends `AT+KEY=` and that key to get the number and the stored settings.

    The board                         A caller
    AT+CLAIM=867-5309
    KEY 4Q2W…
    OK
    ATS0=1&W
    OK                                ATS37=6DT867-5309
    RING
    CONNECT 2400                      CONNECT 2400
    Welcome!                          Welcome!
                                      +++            (with a second's silence before and after)
                                      OK
                                      ATH
    NO CARRIER                        OK

A machine needn't claim anything to call or be called. `ATI` shows its line's own number, 555-xxxx,
which lasts as long as its connection.

## Commands
| Command | What it does |
|-|-|
| `D` *number* | Dials. Punctuation, pauses, `T`, `P` and `*70` are ignored, and any key gives up |
| `A`, `O` | Answers; goes back to the call after `+++` |
| `H0`, `H1` | Hangs up; takes the line off the hook, so that it's busy |
| `E`, `Q`, `V`, `X` | Echo; no results; results as words or digits; which results are used |
| `S`*n*`=`*v*, `S`*n*`?` | Sets or shows a register |
| `&W`, `Z`, `&F`, `&V` | Stores the settings; hangs up and restores them; loads the factory's; shows them |
| `I` | Shows the line's number, and the claimed one |
| `+CLAIM=`*number* | Claims a free number of 3 to 15 digits, other than 555-xxxx, and shows its key |
| `+KEY=`*key* | Makes this a line of that key's number, and loads its stored settings |
| `A/` | Repeats the last line, with no AT |

| Register | Meaning | At first |
|-|-|-|
| S0, S1 | The ring to answer on, or 0 for never; the rings so far | 0, 0 |
| S2, S12 | The escape key, or over 127 for none; its silence, in fiftieths of a second | 43, 50 |
| S3, S4, S5 | Return, line feed and backspace | 13, 10, 8 |
| S7 | Seconds to wait for an answer | 50 |
| S37 | The top speed: 3 is 300, 5 is 1200, 6 is 2400, 8 is 4800, 9 is 9600, 11 is 14400, 13 is 19200, 17 is 28800, and 19 or 0 is 33600. `N0` refuses a slower one | 0 |

The other registers, and the usual init-string switches such as `M0`, `&C1` and `&K3`, are
remembered and have no effect. NOTES.md has the finer rules.

## What's proved
- **The switchboard** (src/switchboard.stet) answers busy only if the number has lines and all are
  taken. Dialing rings a free line of that number and disturbs no other. A call has two ends, which
  know only each other and have the same speed.
- There, sent bytes go only to the far end, which receives them once each and in order, even after
  the sender hangs up. It can't lose its carrier until it has received them all, and none are left
  for the next call. The switchboard can't panic.
- **The escape detector** (src/escape.stet) escapes exactly when three escape keys, and nothing else,
  come between two silences. It passes on every other byte, once and in order.
- **The agreed speed** (src/speeds.stet) is the fastest that both ends allow, and there's none only
  if they have none in common.

That a claimed number never changes hands is checked on every save.

The rest is only tested: the AT commands, ringing, pacing, noticing that a connection is silent,
moving bytes between the sockets and the proved parts, signing in, and that numbers and settings
survive crashes. src/main.tests runs the server on a simulated network, clock and disk, and
test/calls.py runs the built one with real sockets, 450 machines at once and floods.
