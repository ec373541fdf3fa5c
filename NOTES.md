# Notes

## Open questions about the spec
None.

## Rules that must always hold
1. A bad connection or a loading screen never counts against my game. Either can hide a stall, but
   neither makes a frame count as long, and nothing that happens on a loading screen is judged.
2. If my game is steadily slow, I'm told that it's slow, and not that it hitches or stalls. Without
   targets, steady means that no frame takes over twice as long as another. With them, it's 1.4
   times.
3. A frame that keeps to my game's target never counts as long.
4. My game isn't called smooth if a frame is late, or if a stall could be seen from only one side.
5. An activity that's just as common in my smooth play, by the clock or by frames, is never named as
   a cause.
6. An activity's marker only explains my hitches, and never changes my verdict or their times and
   lengths. One in smooth play up to three frames before a hitch counts for it, and one that's
   earlier, or after it, never does.
7. I'm never told of a rhythm whose period is far shorter than the time between its two closest
   hitches.
8. Nothing of my play is kept before I consent, or after I withdraw.
9. A frame counts once, however often and in whatever order it arrives.
10. Only a support agent can read about my session.
11. Whatever frames my game sent, an agent can read its report.

## Other rules
**A report's figures**
- With under 10 s of checked play, and no hitches, slowness or slowdown, the verdict is "too little
  play to judge".
- A verdict that counts late frames counts those of every target, even one that has no line.
- A Target line covers all of that target's frames of play, hitches included. There are five at
  most. The one with the most time comes first, and on a tie the higher frame rate.
- Frames that were lost after the last one to arrive aren't counted as missing.

**Moments**
- The worst hitch, or the worst unconfirmed stall, is the one with the longest frame.
- A moment is compared with the median of the 8 frames on each side. If those aren't much shorter,
  it uses the nearest 8 on each side that are. Here on-time frames count as much shorter than late
  ones.
- An unconfirmed stall's moment counts all of its frames, and uses only the side that passed. If
  it's made of several runs, that's the side of the one with the most frames.

**Sessions**
- The server trusts the game to have asked the player for consent.
- Frames are kept until the player withdraws or an agent deletes the session.
- Every agent can read and delete every session. An agent who's silent for 30 minutes is
  disconnected. A caller has 30 seconds to begin signing in, and any line has 30 more to arrive.
  A line of over 1,024 bytes closes the connection.
- A session is one run of a game. After a restart its frames would contradict the earlier ones, so
  open a new session.
- A frame that arrives with two different targets, or both with and without one, is a contradiction.
- The server holds 10,000 sessions. Each takes frame numbers below 2,000,000, and times up to 24
  hours. A frame can't take no time. A label has 1 to 200 bytes, and no control characters.
- Erased frames can't be read from that moment, even by a report that's under way, and leave the
  server's files within a day.
- Two reports are made at once, and another waits for up to a minute. A full session takes a few
  seconds, or half a minute if it has over 100,000 irregular hitches.
