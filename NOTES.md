# Notes

## Rules that must always hold
1. Three plus signs with silence on both sides get me to command mode, whatever my parity, and my
   call stays up.
2. Any other plus signs reach the far end like the rest of my data: as I sent them, once each, and
   in order.
3. I hear BUSY only when every line of the number that I dialed is taken.
4. I get all that was sent before the far end hung up, and only then NO CARRIER.
5. Nobody breaks into my call, and none of it turns up in somebody else's.
6. Both ends of a call use the same speed, and it's one that both allow.
7. Once the modem has said OK, my claimed number and its stored settings are kept, and only my key
   gets them.
8. Without my key, nothing that the far end sends, or gets my machine to repeat, changes my claimed
   number's stored settings, or what I store later, or takes my line off that number. This has two
   limits:
   - `&F` and `Z` still bring back the factory's or the stored S3 and S5, so that a setup string works
     after a call. An echo can put those back under an owner who types with others, though it can't
     choose values of its own.
   - A line that has a call before it has any number isn't locked, so its S3 and S5 aren't protected.
9. My call rings one line at a time. Each was free, and belonged to the number that I dialed, when it
   began to ring, and none is tried twice.
10. Once it's time for my call to move on, it does if there's a next line.
11. Only my key changes my hunt setting, and after OK it's kept.
12. A call that stays quiet for as long as my S30 says is hung up.
13. However busy the server is, my S30 never ends a call sooner than that, and 0 never ends one.
14. However busy the server is, my online machine's prompt echo of a call's last bytes isn't run as a
    command.
15. What my machine sends within a second after a call ends reaches no other caller, unless it has
    answered or dialed by a command.

Rules 1 and 4 give way to the 64 KB limit, as the last of the rules below says. Rule 1 also gives way when
the server runs too late to tell whether there was a silence.

## Other rules
- A command line has up to 255 characters after its AT, and ends at S3 or a line feed. Case, spaces
  and the parity bit don't matter, and whatever comes before the AT is ignored.
- A line with a mistake in it gets ERROR, and none of it runs. `A`, `O`, `+CLAIM` and `+LINES`
  have to come last.
- A command that's half typed when a call connects is forgotten.
- If the server runs too late to tell whether an LF or a NUL came within 125 ms of a command's return, it
  takes it that it did. Such a byte ends a silence, but doesn't start the quiet time again. The slash of
  `A/` counts as a return, and a line feed that ends a line doesn't.
- S7 and S12 can't be 0. A dial string that's empty or has a semicolon gets ERROR, as do `A` and `D`
  during a call.
- A machine that comes back is known only by its key. Anyone may claim any free number, nothing gives
  one back, and a key can't be changed.
- A board's lines are all the machines that have signed in with its key. They share one stored
  profile, and each has its own active settings.
- A line with no key may answer, even by itself. A call that connects just as it sends `AT+KEY=` gets
  the key as data.
- Without a claimed number, what `&W` stores lasts until the machine disconnects. A new number starts
  with what was last stored.
- A claim's key is shown before it's saved, and only OK says that it was. After an ERROR or a lost
  connection, keep the key, since a slow disk may still save it, and try it before claiming again.
- A key isn't confirmed. If a broken connection loses it, nobody can use that number, and the machine
  can claim another.
- For the lock in README.md, a call lasts until this end hangs up or is told NO CARRIER. A line that
  signs in or claims a number during a call is locked at once. Ringing and dialing don't lock a line.
- A locked line's `&W` compares each switch and register, other than S1, with what's stored at that
  moment, which another line may have changed. A factory value that was set by hand is no change.
- One address can claim 20 numbers a day, and there's room for 100,000. Up to 5,000 machines can be
  connected, and one that's turned away gets NO DIALTONE.
- Silent connections aren't limited or disconnected, since a board may wait days for a call. So two
  Internet addresses, or one on a private network, can take nearly all the lines.
- A call rings the number's free line that was rung longest ago, and ties go to the lowest own number.
  Its *next line* is chosen in the same way, from those that it hasn't rung, including any that have
  joined or come free since the dial. A new connection is a new line, even with an old one's number.
- `+HUNT=n` is 0 to 9, with or without leading zeros, and belongs to the claimed number, which starts
  with 0. `Z`, `&F` and `&W` leave it alone. A call keeps the n that it was dialed under, and with 0,
  or to a 555 number, never moves.
- A call that has rung one line for 6n seconds moves to the next line in place of another ring, even
  if neither machine is reading. If there's none, it goes on ringing, and looks again every 6 seconds.
- A line whose time ran out is told nothing. It's free, its S1 is 0, and a late `A` gets NO CARRIER.
  The new line rings at once, counts its rings from 1, and agrees on the speed if it answers.
- A ringing line that takes another number may still answer, but the call only moves among the dialed
  number's lines.
- The caller hears nothing of a move, and never gets BUSY once a line has rung. S7 runs from the dial,
  and wins a tie with any move, so the caller gets NO ANSWER and no other line rings.
- A line's misses are the calls that have stopped ringing it without connecting there, for any reason
  and whatever number was dialed. They start at 0 with each connection, go with it to another number,
  and go back to 0 with any connected call, dialed or answered.
- A line with no claimed number gets ERROR for `+HUNT=n`, `+HUNT?` and `+LINES`, after the commands
  before it have run. A locked line gets ERROR for `+HUNT=n`, unless n is the value already.
- A line is taken while it's dialing, ringing, off the hook, in a call, or receiving the last of one.
- A line rings every 6 seconds. If it dials then, it gets NO DIALTONE. If it's picked up by `H1` or
  disconnects, or answers with no speed in common, the call moves to its next line at once. If it has
  none, or never moves, the caller gets NO CARRIER.
- An answer that S0 put off after a call comes when that second is up, if the same call is still ringing
  there and S0 still calls for it. What the machine sent until then is first taken as commands, however
  late the server reads it. The second runs even if the machine has yet to read its NO CARRIER.
- A caller gets NO ANSWER after S7, or at once if the number isn't in service or its board has no
  line connected. Below `X3`, that and BUSY are NO CARRIER. A key in the first 125 ms of dialing is
  ignored.
- The agreed speed limits a call's bytes, at ten bits to a byte.
- The three plus signs of an escape aren't passed on. Each has to follow the last within the guard
  time, and up to three that follow a silence are delayed until it's known what they are. The
  silence before them may have begun before CONNECT. Keys that the server reads together count as sent
  together.
- If any byte of a machine's last command line, from its A through its return, had the top bit set,
  S2's key counts toward an escape with or without that bit. Otherwise only the exact byte counts. A
  line that got ERROR is still the last one, but `A/` and a half-typed line change nothing.
- In command mode, the far end's bytes wait for `ATO`. If it hangs up they're delivered anyway, and
  if this end hangs up by a command they're dropped.
- A call's quiet time starts again whenever either machine sends a byte of data into it, or is given
  one. It runs in command mode too, and commands and their results aren't data.
- A modem reads S30 at each CONNECT, including the one after `O`, and only its own time starts then.
  The first end to run out ends the call, even if neither machine is reading. S30 does nothing outside
  a call, or once the far end has hung up.
- Data that's waiting at the server when S30 would end its call counts as having come in time, so a busy
  server may hang up late. Once it has found that there was none, later data may not save the call. Nor
  does S30 wait for data behind 64 KB of commands, or for a machine whose unread replies keep it from
  being heard.
- When S30 ends a call, each machine gets the bytes that were waiting for it and then NO CARRIER, as
  if the other had hung up. That's so whichever end's S30 it was, and its line is taken until then.
- S30 doesn't spare a call in which a machine is 64 KB ahead of a far end that's taking nothing.
- A plus sign that's sent online starts the quiet time again, even if it turns out to be part of an
  escape, so that S30 can't cut one short.
- A byte counts as given when the modem takes it out of the call for its machine. The server can't see
  a machine read what its connection already holds, so that doesn't start the time again.
- Closing a connection hangs up. A machine that stops reading keeps its call, and its bytes wait. It
  can still type, escape and hang up, until it has left a further 3 KB of replies unread.
- NO CARRIER comes no sooner than a second after the call's last byte, or after the far end or S30 hangs
  up on a machine that's 64 KB ahead. An online machine's echoes and other data are discarded
  meanwhile, however late the server reads them, so that they aren't taken for commands.
- The server takes it that at most 64 MB of a machine's input can be waiting. So one that sends faster
  than it's read, and never stops, gets its NO CARRIER, or S0's answer, after at most twice that
  much more.
- A shutdown closes the connections, and drops what was still on its way, with no NO CARRIER for that.
- A machine that's 64 KB ahead of its call isn't read until the far end catches up. Meanwhile it can't
  escape, so `+++` and `ATH` are data, and its disconnection isn't noticed, so its line stays taken.
  If it disconnects when over 128 KB ahead, and is then sent anything, its own system can drop the
  excess. What hasn't been read doesn't start the quiet time again, and is lost if S30 ends the call.
