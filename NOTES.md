# Notes

## Open questions about the spec
None.

## Rules that must always hold
1. A bad connection is never blamed on my game: lost datagrams and loading screens can hide a stall,
   but never make a frame count as long.
2. Nothing that happens on a loading screen counts against the game.
3. If my game is steadily slow, I'm told that it's slow, and not that it hitches or stalls. Without
   targets, steady means that no frame takes over twice as long as another. With them, it's 1.4
   times.
4. An activity that's just as common in my smooth play, by the clock or by frames, is never named as
   a cause.
5. Nothing of my play is kept before I consent, or after I withdraw.
6. A frame counts once, however often and in whatever order it arrives.
7. Only a support agent can read about my session.
8. If a stall of mine could be seen from only one side, my game isn't called smooth.
9. A frame that keeps to my game's target never counts as long, and if a frame is late, my game
   isn't called smooth.
10. A marker in smooth play up to three frames before my hitch counts for it, and one that's
    earlier, or after it, never does.
11. No activity's marker changes my verdict, or the times and the lengths of my hitches.
12. Whatever frames my game sent, an agent can read its report.
13. I'm never told of a rhythm whose period is far shorter than the time between its two closest
    hitches.

## Other rules
**Targets**
- A frame that arrives with two different targets, or both with and without one, is a contradiction.
- A Target line covers all of that target's frames of play, hitches included. There are five at
  most. The one with the most time comes first, and on a tie the higher frame rate.
- If any frame is late, a verdict that would be "smooth" gives their number instead. That counts the
  late frames of every target, even one that has no line.

**Hitches**
- A stall is a run of one or more consecutive frames that are each at least 2.5 times as long as,
  and 10 ms longer than, 8 of the 16 frames before the run and 8 of the 16 after it. Missing frames
  and loading screens count as neither. A frame that's on time is never part of a stall, confirmed
  or not, but it's still a neighbor.
- A lapse is what lies between two runs of 8 on-time frames, if that's a stall's limit or less. From
  the first run's start to the second's end, there must be no missing frame and no loading screen,
  and all frames must have the same target.
- A frame is long if it's in a stall, or if it's late and in a lapse.
- The 8 frames on each side of a wide gap or a loading screen, and at each end of a session,
  aren't checked. The report says how much of the play was. A stall that one of those cuts into may
  be unconfirmed, or only partly found. A part with such a gap on both sides may be missed.
- Stalls that are close together don't hide each other. If the frame next to a run is that much
  shorter, then 8 such frames in a row further off will do for that side, with none missing between.
- README.md gives a stall's limit. It's measured between the nearest of those shorter frames on each
  side, so missing frames, pauses and any stall that's in the way count toward it.
- A stall is one hitch. So are long frames within 100 ms of each other, however long that goes on.
  Smooth frames are all the frames of play outside hitches.
- A hitch's length is the total of its frames of play. Pauses, loading screens and missing frames
  add nothing to it.
- Missing frames or a loading screen can hide a hitch's start, or cut it into pieces. After such a
  gap, a start counts as seen only if over 100 ms of calm play arrived just before it, or over
  200 ms with no gap in it longer than 100 ms. A late frame among on-time ones isn't calm.
- Each of those pieces is a hitch in the report's figures, so a bad connection can raise their
  count, though not their total length.
- A moment compares its hitch with the median of the 8 frames on each side. If those aren't much
  shorter, it uses the nearest 8 on each side that are. In any moment, on-time frames count as much
  shorter than late ones.
- With under 10 s of checked play, and no findings other than unconfirmed stalls, the verdict is
  "too little play to judge".

**Unconfirmed stalls**
- Runs that overlap or touch are one, but two with a gap between them are two. Their frames still
  count as smooth play, so a long one can be reported as slowness too.
- The start or the end of a lasting drop is one, if a gap falls within a stall's limit of it.
- The worst is the one with the longest frame. Its moment counts all of its frames, and compares it
  with the median of the 8 frames on the side that passed, or else of the nearest 8 that are much
  shorter. If it's made of several runs, that's the side of the one with the most frames.

**Causes**
- Loading during play can be a cause. A loading screen is a separate marker, and is excluded.
- A hitch's approach is those of the three frames numbered just before its first that are smooth
  play. An activity is in a hitch if it's marked on the hitch's own frames or on its approach. A
  loading screen among the three adds nothing, whatever else it's marked with, and doesn't hide the
  others.
- An activity is named if it's in two or more hitches, is twice as common or 25 points more common
  there than in smooth play, and would be so by luck less than once in 1,000 times. That's compared
  both with smooth play as a whole and with stretches of it as long as the hitches.
- Luck may also have kept a rare activity out of smooth play. So the more of the time the hitches
  take, the more of them it has to be in: about six, if they take a quarter. Longer hitches are
  left out of that count if it's fifty times further beyond luck in the briefer ones.
- Each of those stretches gets an approach too, of three frames or of the hitches' average approach
  time, whichever is longer. The activity has to be twice as common or 25 points more common in the
  hitches' approaches than in the stretches'. Or else it's named if it passes with no approaches at
  all, on the hitches' own frames. Its line still counts the approaches.
- The test for luck counts only hitches whose start was seen. It's repeated with just the smooth
  play that arrived as completely as the play around the activity's hitches did. If those begin in
  lapses, that's the play in which such a lapse would have arrived whole, with both of its runs.
  With approaches, it has to pass on all the hitches as well.
- All of that has to hold twice: with smooth play counted in frames, and measured by how long it
  lasts. The report gives the share of the time.
- One long spell of judder is one hitch, so it names no cause. Nor do many spells that are longer
  than the calm between them, if the activity is also on a frame just before or after each.
- Hitches are taken to be independent, so one long activity that covers a busy scene is named, and
  so may be one on a timer that they happen to keep step with. But if the play has a gap, and late
  frames outside its hitches, then the test for luck counts the hitches of one lapse once, apart
  from those that begin with a stall.

**Rhythms**
- A rhythm has a period of up to 20 minutes and at least four hitches, or more if the period is
  short or uneven or there are many other hitches. It may miss six beats in a row.
- One or more multiples of a timer's period may be reported if losses or other hitches hide many of
  its beats, or if it varies by over a tenth.
- A rhythm of bursts has every hitch in their part of the cycle, which is at least a tenth of it,
  and counts hitches and not bursts. README.md gives its limit. Bursts are missed if other hitches
  far outnumber them or fill most of the session, or if frames go missing in bursts with their
  period.
- Up to six are found among all the hitches, and six more among each cause's. Periods within 2% of
  each other are reported as one, and so is a multiple that mostly fills in another's missed beats.
  A steady multiple that's mostly over six beats away from the other's hitches is its own rhythm.
- A beat is exact to within two frames, or a thousandth of its period. One that's lost, or falls on
  a loading screen or in another hitch, doesn't break a run.
- A hitch that's on the beat of two timers counts for one. That's usually the faster, unless the
  slower would then have no two on consecutive beats.
- A hitch is in no rhythm unless its start was seen.

**Slowness and slowdown**
- Slow means under 30 frames a second, so a game that's locked to 30 isn't slow. Smooth frames are
  judged in blocks of 20, and the last 20 are a block too. One is slow if it averages over 34 ms
  without its longest two. Fewer than 20 in all are judged only if they last 10 s.
- One of those blocks is below target if three or more of its frames are late, or if half or more
  have a target and aren't on time. Consecutive such blocks are a spell, which counts as slowness if
  its frames take a second or more. Play under 30 frames a second is slow whatever its target, so
  it may be reported both ways.
- Quick spells are found in blocks of half a second, both in each level and across loading screens.
  At an end of either, one side will do. They count toward none of a slowdown's times, but they're
  still smooth play for slowness and causes.
- A gradual slowdown of the whole session is looked for first, and needs a minute of smooth play.
  Over eight parts, equal either in frames or in time, frames have to get a fifth longer, never
  recover by more than a fifth of the rise, and make a quarter of the rise outside the two largest
  steps. A part needs 20 frames.
- Otherwise it's the stretch of a level that slowed by the greatest factor. README.md has its limit.
  A level is measured in samples of 5 s and at least 20 frames, and what's left over is ignored. A
  stretch needs eight samples, and a quarter of its rise outside its two largest steps.

**Sessions**
- The server trusts the game to have asked the player for consent.
- Frames are kept until the player withdraws or an agent deletes the session.
- Every agent can read and delete every session. An agent who's silent for 30 minutes is
  disconnected. A caller has 30 seconds to begin signing in, and any line has 30 more to arrive.
  A line of over 1,024 bytes closes the connection.
- A session is one run of a game. After a restart its frames would contradict the earlier ones, so
  open a new session.
- The server holds 10,000 sessions. Each takes frame numbers below 2,000,000, and times up to 24
  hours. A frame can't take no time. A label has 1 to 200 bytes, and no control characters.
- Frames that were lost after the last one to arrive aren't counted as missing.
- Erased frames can't be read from that moment, even by a report that's under way, and leave the
  server's files within a day.
- Two reports are made at once, and another waits for up to a minute. A full session takes a few
  seconds, or half a minute if it has over 100,000 irregular hitches.
