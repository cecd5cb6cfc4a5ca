# Reviews
Each review describes the program as it was then. Bugs 1, 2, 4, 5 and 6 have since been fixed, and so has
the gap about a dial's LF. As the owner decided, a late server can still miss a silence, as in 2(c), and S7
is unchanged. Bug 3 is open.

## 2027-01-09, at 0131e85
Every result here is from the built server, over real sockets.

### Bugs, worst first
**1. The end of one caller's session is delivered to the next caller.**
- Input: a one-line board claims 2001 and sets `S0=1`, as README.md shows. It's 50 ms from the server
  each way (I used a delaying proxy). Alice calls. The board sends her `Alice's private mail, line NNN`
  every 20 ms, and stops the moment that it reads NO CARRIER. Eve sends `ATD2001` again 20 ms after
  each BUSY. After two seconds Alice disconnects, or sends `+++` and `ATH`.
- Right answer: Eve gets none of those lines. The board sent them all in Alice's call, before it had
  read NO CARRIER, RING or CONNECT. NOTES.md's rule 5 says that none of my call turns up in somebody
  else's.
- What happened: Eve got `CONNECT 33600` and then `Alice's private mail, line 097` through `line 101`.
  She got four or five lines in each of six runs, three for each way of hanging up. In one run with
  `S0=2`, she got none.

**2. Some `+++` with a full silence on both sides don't escape.**
- Input (a): a board with `S0=1` is silent for two seconds, is called, and sends `+++` as soon as it
  reads CONNECT. It then stays silent.
- Input (b): in a call, a script sends `x`, sleeps for 1 s, sends `+++`, sleeps for 1 s and sends `ATH`
  and a return.
- Input (c): a caller sends `x`, and `+++` 1.4 s later, and stays silent. The server is paused from
  0.9 s to 1.5 s, by SIGSTOP.
- Right answer: OK, with no plus signs passed on, by SPEC.md and rule 1. NOTES.md says that the silence
  may have begun before CONNECT, and README.md asks for "a second's silence before and after".
- What happened: there was no OK, and the machine stayed online. The far end got `+++` in (a),
  `x+++ATH` in (b) and `x+++` in (c). Both (a) and (b) failed 10 times out of 10. The margin is small:
  (a) worked with a delay of 2 ms, and (b) with 1.002 s before and 1.005 s after.

**3. After a line that's too long, `A/` runs an older line.** This one is minor.
- Input: `ATS8?`, then `AT` with `E0` 128 times, which gets ERROR, and then `A/`.
- Right answer: ERROR. README.md says that `A/` repeats the last line, and NOTES.md that a line which
  got ERROR is still the last one.
- What happened: `002` and OK, so it ran `ATS8?` again.

### Known gaps, for the owner to decide
README.md or NOTES.md names each of these, and each could hurt a user.
- **A caller can get a board's key for good.** A board with `S0=1` followed README.md's "hang up and
  give the key again": `ATH`, and 0.1 s later `AT+KEY=…;S37=6&W`. A stranger who was redialing had
  connected by then, and got that whole line as data. The key worked for the stranger, and a key can't
  be changed. README.md's steps don't say to take the line off the hook first.
- **The end of a long upload can be lost, with an ordinary NO CARRIER.** A machine sent 300,000 bytes
  and closed, and the far end typed one key. It got 161,792 bytes. And when S30 ended a call whose
  caller was in command mode, that caller got 65,536 of the 100,000 bytes that the board had sent.
- **S30 can hang up on a slow terminal in the middle of a listing.** With `S30=1` and no S37, a board
  sent 20,000 bytes to a caller whose connection buffered them, and the call ended after 16 s. A 2400 bps
  terminal would have shown under 4,000 by then. No bytes were lost.
- **A line can stay busy long after its call has ended.** A caller at 300 bps sent 100,000 bytes and
  disconnected. The board, with `S30=1`, was still BUSY after 40 s, and at that rate would be for 55
  minutes unless it hung up itself. After its own S30 ran out in command mode with 900 bytes waiting,
  a board got NO CARRIER only 31 s later.
- **The LF of a dial command can enter the call.** When it came 4 ms after the CR, as it would from a
  2400 bps serial port, a board with `S0=1` got it as the call's first byte.

### Also tried, with nothing wrong
- S30 after `O`, after a slow listing and on a second call; a hunt past a line that's too slow and one
  that's picked up; S7 tied with a move; the lock; parity; and 110,000 bytes each way with a disconnection.
- Noise before the first AT, call data that looks like HTTP, commands or results, the longest line,
  huge numbers and old init strings. `Z1`, `&W1`, `&Y0`, `&N0`, `X6`, `F1` and `\Q3` get ERROR.
- Eight machines claiming one number, the limit on claims, a kill and restart through a link, and a second
  server on the same data. A data file cut in half is refused, and one that has lost five bytes opens.
- 5,000 silent machines and one more, and escapes beside 2,480 busy calls or 100 floods of `&V`.

## 2027-01-09, a second review, at 91dd349
This one looked where the first didn't: a server that's kept busy, what an echo can still do, and the
store. Every result is from the built server, over real sockets. The first review's bugs are still open.

In a *burst* below, each of many other machines sends one line at the same moment: `AT` and 127 `&V`s.
They have first set S40 to S255 to 1, so that the reply is longer. It takes no key, and one address can
do it on a private network.

### Bugs, worst first
**4. While the server is busy, S30 hangs up calls that aren't quiet, and their data is lost.**
- Input (a): a board with `S0=1S30=1` is called. A burst from 1,000 machines comes 9 s after CONNECT, and
  the caller sends `x` at 9.2 s.
- Input (b): the same board's caller sends `x` every second, and a burst from 4,900 comes at 2 s.
- Right answer: the board gets every `x`, and the call stays up. The ticket and NOTES.md's rule 13 say that
  S30 never ends a call sooner than its time, and README.md that it "spares a call whose data came while
  the server was running late". Rule 4 and SPEC.md put the bytes ahead of NO CARRIER.
- What happened: in (a), both ends got NO CARRIER at about 10.2 s, and `x` never arrived. That was so in
  all 30 calls, over three runs. A burst from 3,000 machines with factory settings did it too, and one
  from 300 didn't. In (b), the call was hung up at 14 s, with 4 of its 15 bytes delivered, and in a second
  run at 15 s, with 5 of 16.
- S7 does the same. With `S7=6`, a burst from 1,000 at 5 s and the board's `ATA` at 5.2 s, the caller got
  NO ANSWER and the board NO CARRIER.

**5. While the server is busy or paused, a prompt echo of a call's last bytes is run as a command.**
- Input: a board that echoes has `S0=1S2=1`, so its escape key is one that it never echoes, as README.md
  advises. A caller sends `ATH1` and a return, and disconnects. A burst of three lines from each of 1,000
  machines follows 10 ms later. The board echoes the caller's bytes 50 ms after it gets them.
- Right answer: the echo is discarded, and the line is free after NO CARRIER. NOTES.md says so, and
  README.md says that such an echo "isn't run as a command, if it comes within a second".
- What happened: the board got NO CARRIER and then OK. Its line was OFFHOOK, and the next caller got BUSY.
  That was so in 3 runs of 3, in 2 of 3 with 300 machines, and in none of 3 with 100 or with no burst. A
  SIGSTOP of 1.2 s in place of the burst also did it, in 3 runs of 3.

**6. A caller with no key can change what a board stores the next time that it gives its key.**
- Input: a board that echoes has stored `S0=1`, and has the factory's S2. A caller with `S2=128` sends
  `+++` between silences, then `ATS5=48` and a return, and disconnects. The board echoes both. Its owner
  later follows README.md's steps and its advice on S30: `ATH`, and then `AT+KEY=…;S30=30&W`.
- Right answer: S30 is stored as 30 and S0 is still 1, or else the line gets ERROR and stores nothing.
  Rule 8 says that nothing which the far end gets my machine to repeat changes my stored settings, and
  README.md that the key loads the stored ones before the changes that follow it.
- What happened: the line got OK, but S0 was stored as 0, and S30 was still 0. After a restart, a line
  that gave the key didn't answer, and its caller got NO ANSWER. With `abc` in place of `+++`, S0 was 1
  and S30 was 30. A board with `S2=1` stored the same wrong values when `ATS5=48` came by way of bug 5.

### More known gaps, for the owner to decide
README.md or NOTES.md names each of these, and each could hurt a user.
- **One call can stop a board that echoes from answering.** With the factory's S2, a caller sent `+++`,
  then `ATS0=0`, and disconnected. The waiting bytes were delivered in command mode, and their echo was
  run. The next caller got NO ANSWER. README.md's first example sets up just such a board.
- **Changing S2 doesn't protect a board on a slow port.** One with `S2=1` and no S37 echoed at 2400 bps. A
  caller sent 600 letters and `ATH1`, and disconnected. The echo was run, and the next caller got BUSY.
  README.md advises setting S37 there, but doesn't give this as a reason.
- **One address can shut everybody out.** It opened 5,000 connections and sent nothing. Ten seconds later,
  a machine at another address got NO DIALTONE. That was on loopback; NOTES.md says that it takes two
  Internet addresses.
- **A number can be lost for good.** A machine sent `AT+CLAIM=2003` and disconnected without reading its
  key. Nobody could claim that number afterwards, and a call to it got NO ANSWER.

### Seen, and not counted as bugs
- A restart forgets the limit on claims, so one address claimed 40 numbers within seconds.
- After a kill, a journal that I cut short among its last records opened without them. In one case four of
  five claimed numbers were gone, with nothing in the log. After a clean shutdown, such cuts were refused.
  This is the store's own behavior.

### Also tried, with nothing wrong
- Plus signs with too short a silence on either side, in 2,400 calls while the server was paused, and
  during bursts from up to 3,000 machines. None escaped, and all arrived.
- A twelve-minute call with 2.4 MB each way, and `S30=1` at both ends.
- 4,000 machines claiming and storing at once, and then a kill. All 100,000 numbers claimed, one more, and
  a restart. Writes that fail during a call and then work again. A data folder that's replaced or deleted
  while in use.
- Each of the 256 bytes before a first AT, long runs of leading zeros, and odd dial strings. A full server
  kept machines that had been silent for eight seconds when a newcomer came.
