# Notes

## Rules that must always hold
1. Three plus signs with silence on both sides get me to command mode, whatever my parity, and my
   call stays up.
2. Any other plus signs reach the far end like the rest of my data: as I sent them, once each, and
   in order.
3. I hear BUSY only when every line of the number that I dialed is taken.
4. I get all that was sent before the far end hung up, and only then NO CARRIER.
5. Nobody breaks into my call, and none of it turns up in somebody else's. Nor does what my machine
   sends within a second after it ends, unless that has answered or dialed by a command.
6. Both ends of a call use the same speed, and it's one that both allow.
7. Once the modem has said OK, my claimed number, its stored settings and its hunt setting are kept.
   Only my key gets the number and its stored settings, or changes its hunt setting.
8. Without my key, nothing that the far end sends, or gets my machine to repeat, changes my claimed
   number's stored settings, or what I store later, or takes my line off that number. This has two
   limits:
   - `&F` and `Z` still bring back the factory's or the stored S3 and S5, so that a setup string works
     after a call. An echo can put those back under an owner who types with others, though it can't
     choose values of its own.
   - A line that has a call before it has any number isn't locked, so its S3 and S5 aren't protected.
9. My call rings one line at a time. Each was free, and belonged to the number that I dialed, when it
   began to ring, and none is tried twice.
10. Once it's time for my call to move on, it does if there's a next line.
11. A call that stays quiet for as long as my S30 says is hung up. However busy the server is, my S30
    never ends one sooner than that, and 0 never ends one.
12. However busy the server is, my online machine's prompt echo of a call's last bytes isn't run as a
    command.

Rules 1 and 4 give way to the 64 KB limit in README.md. Rule 1 also gives way when the server runs too late
to tell whether there was a silence.

## Other rules
These are the ones that SPEC.md and README.md don't give.

### Command lines
- A command line has up to 255 characters after its AT, and ends at S3 or a line feed. Case, spaces and the
  parity bit don't matter, and whatever comes before the AT is ignored. One that's half typed when a call
  connects is forgotten.
- A line with a mistake in it gets ERROR, and none of it runs. S7 or S12 of 0 is a mistake, and so is a dial
  string that's empty or has a semicolon. `+HUNT=n` may have leading zeros.
- `A` and `D` get ERROR during a call, and so do `+HUNT=n`, `+HUNT?` and `+LINES` on a line with no claimed
  number. The commands before them have run.
- The LF or NUL that's kept out of a call ends a silence, but doesn't start the quiet time again. If the
  server runs too late to tell whether it came within 125 ms, it takes it that it did. The slash of `A/`
  counts as a return, and a line feed that ends a line doesn't.

### Connections, numbers and keys
- Up to 5,000 machines can be connected, and one that's turned away gets NO DIALTONE. Silent ones aren't
  limited or disconnected, since a board may wait days for a call. So two Internet addresses, or one on a
  private network, can take nearly all the lines.
- Closing a connection hangs up. A shutdown closes them all, and drops what was still on its way, with no
  NO CARRIER for that.
- Anyone may claim any free number, nothing gives one back, and a key can't be changed. One address can claim
  20 numbers a day, and there's room for 100,000.
- A claim's key is shown before it's saved, and only OK says that it was. After an ERROR or a lost
  connection, keep the key, since a slow disk may still save it, and try it before claiming again. If a
  broken connection loses the key, nobody can use that number, and the machine can claim another.
- A board's lines share one stored profile, and each has its own active settings. Without a claimed number,
  what `&W` stores lasts until the machine disconnects. A new number starts with what was last stored. Its
  hunt setting isn't part of that, so `Z`, `&F` and `&W` leave it alone.
- For the lock, a call lasts until this end hangs up or is told NO CARRIER, so a line that signs in or claims
  a number during one is locked at once. Ringing and dialing don't lock a line.
- A locked line's `&W` compares each switch and register, other than S1, with what's stored at that moment,
  which another line may have changed. A factory value that was set by hand is no change.

### Dialing and hunting
- A line is taken while it's dialing, ringing, off the hook, in a call, or receiving the last of one. It
  rings every 6 seconds, and gets NO DIALTONE if it dials then.
- A caller gets NO ANSWER after S7, or at once if the number isn't in service or its board has no line
  connected. Below `X3`, that and BUSY are NO CARRIER. A key in the first 125 ms of dialing is ignored.
- Between lines that were last rung at the same time, the lowest own number comes first. A call's *next line*
  is chosen as its first was, from those that it hasn't rung, including any that have joined or come free
  since the dial. A new connection is a new line, even with an old one's number.
- A call keeps the hunt setting that it was dialed under, and one to a 555 number never moves. A ringing line
  that takes another number may still answer, but the call only moves among the dialed number's lines.
- A call moves even if neither machine is reading. The new line rings at once, counts its rings from 1, and
  agrees on the speed if it answers. A line whose time ran out is told nothing. It's free, its S1 is 0, and a
  late `A` gets NO CARRIER.
- A call that's due to move and has no next line goes on ringing, and looks again every 6 seconds. But if its
  line disconnects, is picked up or has no speed in common, and the call can't move, the caller gets
  NO CARRIER.
- A caller never gets BUSY once a line has rung. S7 runs from the dial, and wins a tie with any move, so the
  caller gets NO ANSWER and no other line rings.
- A miss counts whatever its reason, and whatever number was dialed. A line's misses start at 0 with each
  connection, and go with it to another number.
- An answer that S0 put off after a call comes when that second is up, if the same call is still ringing
  there and S0 still calls for it. What the machine sent until then is first taken as commands, however late
  the server reads it. The second runs even if the machine has yet to read its NO CARRIER.

### In a call
- The agreed speed limits a call's bytes, at ten bits to a byte.
- The three plus signs of an escape aren't passed on. Each has to follow the last within the guard time, and
  up to three that follow a silence are delayed until it's known what they are. The silence before them may
  have begun before CONNECT. Keys that the server reads together count as sent together.
- If any byte of a machine's last command line, from its A through its return, had the top bit set, S2's key
  counts toward an escape with or without that bit. Otherwise only the exact byte counts. A line that got
  ERROR is still the last one, but `A/` and a half-typed line change nothing.
- In command mode, the far end's bytes wait for `ATO`. If it hangs up they're delivered anyway, and if this
  end hangs up by a command they're dropped.
- A machine that stops reading keeps its call, and its bytes wait. It can still type, escape and hang up,
  until it has left a further 3 KB of replies unread.
- NO CARRIER comes no sooner than a second after the call's last byte, or after the far end or S30 hangs up
  on a machine that's 64 KB ahead. An online machine's echoes and other data are discarded meanwhile.
- The server takes it that at most 64 MB of a machine's input can be waiting. So one that sends faster than
  it's read, and never stops, gets its NO CARRIER, or S0's answer, after at most twice that much more.

### Quiet calls
- The quiet time starts again when a modem reads a byte of data, even a plus sign that turns out to be part
  of an escape, and when it takes one out of the call for its machine. Results don't count, nor do bytes
  that the server hasn't read, nor a machine's reading of what its connection already holds.
- The CONNECT after `O` reads S30 again, and starts only that end's time. The time runs in command mode too.
  S30 does nothing outside a call, or once the far end has hung up.
- The first end to run out ends the call, even if neither machine is reading. Each end is treated as if the
  other had hung up, so its line is taken until it has been told NO CARRIER.
- Data that's waiting at the server when S30 would end its call counts as having come in time. Once the
  server has found that there was none, later data may not save the call. Nor does S30 wait for data behind
  64 KB of commands, or for a machine whose unread replies keep it from being heard.
