# Reviews

## 2027-01-09, at 0131e85
Every result here is from the built server, over real sockets.

### Bugs, worst first
**1. The end of one caller's session is delivered to the next caller.**
- Input: a one-line board claims 2001 and sets `S0=1`, as README.md shows. It's 50 ms from the server
  each way (I used a delaying proxy). Alice calls. The board sends her `Alice's private mail, line NNN`
  every 20 ms, and stops the moment that it reads NO CARRIER. Eve sends `ATD2001` again 20 ms after
  each BUSY. After two seconds Alice disconnects, or sends `+++` and `ATH`.
- Right answer: Eve gets none of those lines. The board sent them all in Alice's call, before it had
  read NO CARRIER, RING or CONNECT. NOTES.md's rule 5 says that none of my call turns up in somebody
  else's.
- What happened: Eve got `CONNECT 33600` and then `Alice's private mail, line 097` through `line 101`.
  She got four or five lines in each of six runs, three for each way of hanging up. In one run with
  `S0=2`, she got none.

**2. Some `+++` with a full silence on both sides don't escape.**
- Input (a): a board with `S0=1` is silent for two seconds, is called, and sends `+++` as soon as it
  reads CONNECT. It then stays silent.
- Input (b): in a call, a script sends `x`, sleeps for 1 s, sends `+++`, sleeps for 1 s and sends `ATH`
  and a return.
- Input (c): a caller sends `x`, and `+++` 1.4 s later, and stays silent. The server is paused from
  0.9 s to 1.5 s, by SIGSTOP.
- Right answer: OK, with no plus signs passed on, by SPEC.md and rule 1. NOTES.md says that the silence
  may have begun before CONNECT, and README.md asks for "a second's silence before and after".
- What happened: there was no OK, and the machine stayed online. The far end got `+++` in (a),
  `x+++ATH` in (b) and `x+++` in (c). Both (a) and (b) failed 10 times out of 10. The margin is small:
  (a) worked with a delay of 2 ms, and (b) with 1.002 s before and 1.005 s after.

**3. After a line that's too long, `A/` runs an older line.** This one is minor.
- Input: `ATS8?`, then `AT` with `E0` 128 times, which gets ERROR, and then `A/`.
- Right answer: ERROR. README.md says that `A/` repeats the last line, and NOTES.md that a line which
  got ERROR is still the last one.
- What happened: `002` and OK, so it ran `ATS8?` again.

### Known gaps, for the owner to decide
README.md or NOTES.md names each of these, and each could hurt a user.
- **A caller can get a board's key for good.** A board with `S0=1` followed README.md's "hang up and
  give the key again": `ATH`, and 0.1 s later `AT+KEY=…;S37=6&W`. A stranger who was redialing had
  connected by then, and got that whole line as data. The key worked for the stranger, and a key can't
  be changed. README.md's steps don't say to take the line off the hook first.
- **The end of a long upload can be lost, with an ordinary NO CARRIER.** A machine sent 300,000 bytes
  and closed, and the far end typed one key. It got 161,792 bytes. And when S30 ended a call whose
  caller was in command mode, that caller got 65,536 of the 100,000 bytes that the board had sent.
- **S30 can hang up on a slow terminal in the middle of a listing.** With `S30=1` and no S37, a board
  sent 20,000 bytes to a caller whose connection buffered them, and the call ended after 16 s. A 2400 bps
  terminal would have shown under 4,000 by then. No bytes were lost.
- **A line can stay busy long after its call has ended.** A caller at 300 bps sent 100,000 bytes and
  disconnected. The board, with `S30=1`, was still BUSY after 40 s, and at that rate would be for 55
  minutes unless it hung up itself. After its own S30 ran out in command mode with 900 bytes waiting,
  a board got NO CARRIER only 31 s later.
- **The LF of a dial command can enter the call.** When it came 4 ms after the CR, as it would from a
  2400 bps serial port, a board with `S0=1` got it as the call's first byte.

### Also tried, with nothing wrong
- S30 after `O`, after a slow listing and on a second call; a hunt past a line that's too slow and one
  that's picked up; S7 tied with a move; the lock; parity; and 110,000 bytes each way with a disconnection.
- Noise before the first AT, call data that looks like HTTP, commands or results, the longest line,
  huge numbers and old init strings. `Z1`, `&W1`, `&Y0`, `&N0`, `X6`, `F1` and `\Q3` get ERROR.
- Eight machines claiming one number, the limit on claims, a kill and restart through a link, and a second
  server on the same data. A data file cut in half is refused, and one that has lost five bytes opens.
- 5,000 silent machines and one more, and escapes beside 2,480 busy calls or 100 floods of `&V`.
