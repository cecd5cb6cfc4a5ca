# Notes

## Open questions about the spec
- **How is a machine recognized when it comes back?** The spec doesn't say. Every connection gets a
  number for as long as it lasts. A machine that wants to keep a number and its settings claims one,
  and gets a key to sign in with. Anyone may claim any free number, and nothing gives one back.
- **What makes a board's lines a group?** Here, all the machines that have signed in with one key.
  So they share one stored profile, though each has its own active settings.
- **Is a board with no line connected busy?** Here it isn't. The caller hears NO ANSWER.
- **Does the agreed speed limit the bytes?** Here it does, at ten bits to a byte.

## Rules that must always hold
1. Three plus signs with silence on both sides get me to command mode, and my call stays up.
2. Any other plus signs reach the far end like the rest of my data: once each, and in order.
3. I hear BUSY only when every line of the number that I dialed is taken.
4. I get all that was sent before the far end hung up, and only then NO CARRIER.
5. Nobody breaks into my call, and none of it turns up in somebody else's.
6. Both ends of a call use the same speed, and it's one that both allow.
7. Once the modem has said OK, my number and stored settings are kept, and only my key gets them.
