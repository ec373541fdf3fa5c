# Game Stutter Explainer

A player says that a game stutters, although its average frame rate looks fine. This server helps a
support agent find out why.

The agent opens a session and gives its key to the player. With the player's consent, the game then
sends the time that each frame took, and says whether it was loading, saving or preparing graphics.
The server finds the *hitches*, which are the places where frames took much longer than the play
around them. Its report says which activity probably causes them, and whether they come in a regular
rhythm. It also says if the game is just slow, or is gradually slowing down.

## Try it
Build it with `stet build`, and start it in bash:

    TOKEN=$(python3 -c 'import secrets; print(secrets.token_hex(16))')
    AGENT_TOKENS=ann:$TOKEN tmp/main --games 127.0.0.1:9001 --agents 127.0.0.1:9000 --data data &

Once it says that it's listening, open a session, play a pretend game, and read the report:

    exec 3<> /dev/tcp/127.0.0.1/9000
    printf 'AUTH %s\nOPEN ticket 4711\n' "$TOKEN" >&3
    read -r _ <&3; read -r _ id key <&3
    demo/game.py 127.0.0.1:9001 "$key" hitches     # or slow, slowdown, missed_refreshes or none
    echo "REPORT $id" >&3
    read -r _ count <&3; head -n "$count" <&3

It prints this:

    Session 1: ticket 4711
    Verdict: 34 hitches (5.39 s in all).
    Play: 4:39.0 at 58.8 fps on average, 98.8% of it checked for hitches.
    Left out: 720 frames missing, 82 frames on loading screens.
    Likely cause: graphics preparation, in 25 of 34 hitches (73.5%) and 0.0% of smooth play.
      at 0:59.0 (frame 3092): 285.4 ms among frames of 16.7 ms, during graphics preparation
      at 4:25.4 (frame 15204): 259.5 ms among frames of 16.7 ms, during graphics preparation
      at 3:13.8 (frame 11007): 247.1 ms among frames of 16.8 ms, during graphics preparation
    Likely cause: saving, in 9 of 34 hitches (26.5%) and 0.0% of smooth play.
      at 4:00.0 (frame 13714): 158.7 ms among frames of 16.6 ms, during loading and saving
      at 1:00.0 (frame 3132): 150.5 ms among frames of 16.9 ms, during saving
      at 1:30.0 (frame 4885): 147.9 ms among frames of 16.8 ms, during saving
    Rhythm: 9 hitches, about every 30.00 s, 9 of them during saving.
      at 0:30.0 (frame 1370): 123.8 ms among frames of 16.8 ms, during loading and saving
      at 1:00.0 (frame 3132): 150.5 ms among frames of 16.9 ms, during saving
      at 1:30.0 (frame 4885): 147.9 ms among frames of 16.8 ms, during saving
    Could be coincidence: loading, in 18 of 34 hitches (52.9%) and 42.8% of smooth play.

So this game hitches when it prepares graphics, and when it saves, which it does every 30 seconds.
Loading is in half of the hitches, but it isn't blamed, since it's nearly as common between them.

Add a frame rate, as in `missed_refreshes 60` or `none 144`, and the game says that it aims for it.

Stop the server with `kill %1`. It keeps its sessions in the `--data` folder for the next time.

| Exit code | Meaning |
|-|-|
| 0 | It was asked to stop. |
| 1 | It failed for a reason that isn't given below. |
| 2 | An option or AGENT_TOKENS is missing or wrong. |
| 3 | Another server is using the data. |
| 4 | The data is damaged. |

## Reading a report
After the heading, these lines come in this order, and only if they have something to say. *Play* is
every frame that arrived, apart from loading screens. *Smooth play* is the play outside hitches.

| Line | How to read it |
|-|-|
| Verdict | It gives the number of hitches and their total length, and any slowness or gradual slowdown. With none of those, it counts any unconfirmed stalls, or else any late frames. "Smooth" means that nothing was found, and "too little play to judge" that more is needed. |
| Play | It says how much play arrived, and how much had enough frames around it to be checked. |
| Target | The game aimed for this frame rate. A *late* frame took far longer than that allows. |
| Left out | These frames were lost or were loading screens, so they weren't judged. An empty session says "No frames have arrived." instead. |
| Likely cause | This activity is much more common in the hitches than in smooth play, beyond luck. |
| Rhythm | These hitches come at a regular period, which suggests a timer such as an autosave. It names any cause that most of them have. |
| Unexplained | These hitches have neither a cause nor a rhythm. |
| Unconfirmed | These look like hitches, but the play on one side of them wasn't seen. |
| Slowness | For this long, the game ran under 30 frames a second, or below its target. |
| Gradual slowdown | The frame rate sank bit by bit, and stayed low. |
| Could be coincidence | This activity was in some hitches, but there's too little to blame it for them. |

The indented lines are *moments*, which are up to three examples of the finding above them. Each has
a time, in minutes and seconds since the streaming began.
- A hitch's moment compares its worst frame with the frames around it. "The worst of 2 in 0.15 s"
  counts its long frames and gives its length. It's "during" what was marked on the hitch's own
  frames, and "just after" what was marked only on the three before.
- A rhythm shows its first hitches. Causes, unexplained hitches and unconfirmed stalls show their
  worst.
- Slowness shows its longest spells, and a slowdown shows its start, its middle and its end.

Without the player's consent, the report says only that it wasn't given, or was withdrawn.

### What could mislead you
- A rhythm's moments are its first hitches, so the session's worst freeze may get none.
- A report doesn't say that its session ran out of frame numbers. Frames after the first 2,000,000
  are refused, and aren't counted as missing.
- Steady levels that are each slower than the last may be called a gradual slowdown.
- Slowness gets no cause or rhythm, and many small hitches can hide the cause of a few large ones.
- Play before a lasting drop to 2.5 times its frame time may be taken for a menu, and left out of a
  slowdown's figures.
- If all of a loading screen is lost, the quick play after it looks like a recovery, and hides that
  level's slowdown.
- A connection that's regularly patchy, such as for 14 s in every 28, can give random long stalls,
  late frames or spells of judder a rhythm. Only a rhythm of bursts is dropped when the losses have
  it too.
- Some mixes of timers are given a wrong period, as [Rhythms](#rhythms) describes.

## The protocols
Neither protocol is encrypted. Keep the agents' port on a private network. Someone who can see a
game's datagrams can read them, and can write to that one session or withdraw it. The statuses also
tell them whether it has consent, and whether frames that they send contradict the stored ones.

### For agents
Send one command on each line, over TCP. AGENT_TOKENS has `name:token` pairs, separated by commas.

| Command | Reply |
|-|-|
| `AUTH token` | `OK`. It has to come first, and the connection is closed if it fails. |
| `OPEN label` | `OK id key`. Give the key to the player. It isn't shown again. |
| `LIST` | `OK n`, and n lines of `id consent frames opened agent label` |
| `REPORT id` | `OK n`, and the report's n lines. It covers all that has arrived so far. |
| `DELETE id` | `OK`. The session and its frames are erased. |

A refusal is `ERR` and one of `sign_in_first`, `bad_token`, `bad_command`, `bad_label`, `too_long`,
`no_such_session`, `full`, `try_later` or `unavailable`. After `unavailable`, an OPEN or a DELETE
may or may not have happened.

### For games
A datagram is `GSE1`, a byte for its kind, and the key's 16 bytes. It has at most 1,200 bytes in
all. Numbers are unsigned and big-endian, and times are in microseconds.

| Kind | Meaning | What follows the key |
|-|-|-|
| 1 | The player consents. | nothing |
| 2 | The player withdraws, which erases the frames and is final. | nothing |
| 3 | 1 to 233 consecutive frames | the first one's number (4 bytes) and start (8), and then for each frame its duration (4) and markers (1) |
| 4 | 1 to 232 consecutive frames with a target | the same, with the target (4 bytes) after the start |

Count frames and time from 0, when the streaming starts. The markers say what the game did at any
point in that frame: 1 for loading during play, 2 for saving, 4 for graphics preparation, and 8 for
a loading screen. The target is the time allowed for each of the frames, from 1,000 to 1,000,000. A
session may mix both kinds. Datagrams may be lost, repeated, reordered or overlapping.

A marker may come up to three frames before its hitch, so a game that queues frames ahead can mark
the one in which it asks for the work (see [Approaches](#approaches)).

The answer is `GSE1`, the kind plus 128, a status, and the first frame's number (4 bytes, or 0 if
there's no valid one). The status is 0 for saved to disk, 1 for try later, 2 for invalid, 3 for an
unknown key, 4 for no consent, and 5 if the frames contradict earlier ones. Repeat a consent or a
withdrawal until it's answered. Repeating frames is optional. demo/game.py is a whole client.

## What's proved, and what's only tested
That every session gets a report is only tested. The rules about hitches and reports hold of every
report that's finished. [The rules in detail](#the-rules-in-detail) define the terms used here.

**Hitches**
- Whichever frames are lost, each frame that counts as long is one that the game sent, and it's in a
  stall, or late between two on-time runs, among all the frames that the game sent. Nor do losses
  stretch a hitch or join two: from its start to its end, the game sent long frames that were
  consecutive or at most 100 ms apart. They can split one, though.
- A frame that's on time never counts as long. That it's in no unconfirmed stall is only tested.
- Every frame that isn't on time, and is much longer than 8 of its neighbors on each side, is in a
  hitch. That says nothing of a frame beside a loading screen or a wide gap. That a longer stall is
  found, and found whole, is only tested, as is finding the late frames between on-time runs.
  So are the numbers that define a stall, which the claims share with the code.
- The long frames that are found are grouped by the 100 ms rule. A hitch has the start, the end, the
  length, the markers and the count of long frames of its own frames. That its worst frame is its
  longest is only tested.
- An activity counts for a hitch just if it's marked on one of the hitch's frames, or on a smooth
  frame one to three numbers before the hitch. A "Likely cause" line counts that way. That moments,
  rhythms, coincidences and unexplained hitches do too is only tested.
- The smooth frames are exactly the frames of play outside all hitches.

**Reports**
- The play is exactly the received frames that aren't marked as a loading screen. Every line of a
  report follows from the play and from which frame numbers were loading screens, except the one
  that counts what was left out.
- The verdict gives the number of hitches that were found and their total length, and says slowness
  or gradual slowdown just if that was found. It's "smooth" just if nothing was found in 10 s or
  more of checked play, and no frame of play is late. If only unconfirmed stalls or late frames were
  found there, it gives the number of the stalls, or else of the late frames. Measuring the checked
  play is only tested.
- The verdict isn't "smooth" if up to 64 consecutive frames are each much longer than 8 of the 16 on
  one side of them, with fewer than 8 frames before a gap or an end on the other, and none of them
  is on time. The rest of the rule for unconfirmed stalls is only tested, against a slow model, and
  so are their lines in the report.
- Steady play has no hitches and no unconfirmed stalls. It's steady if no frame takes over twice as
  long as another, and none with a target takes over 1.4 times as long as another with one.
- Steady play of 20 frames or more is called slowness with no hitches if every frame takes over
  34 ms. So it is if every frame takes over 1.2 times its target, and the play lasts a second or
  more. There's no slowness if every smooth frame takes at most 34 ms, and is on time if it has a
  target. Finding a slow spell among quicker play is only tested.
- Each cause that was found has a "Likely cause" line with its own name and figures, and there are
  no other such lines. Writing seconds and percentages as decimals is only tested.
- No such line names an activity unless it's in two or more hitches, and its share of the hitches is
  at least a third higher than its share of smooth play, both by frames and by the clock. That's a
  low bar: a brief activity often clears it by luck, since a hitch and the three frames before it
  last much longer than one smooth frame. That luck or uneven losses don't get an activity named is
  only tested, and so is that a real cause is found.
- Of the rhythms that are found, no two have periods within 2% of each other. Each has two hitches
  that are at most a period and a tenth apart, since that's checked of every rhythm, and one that
  fails is dropped. That a rhythm is real, and has the right period, is only tested.

**Sessions.** The first three hold after every change to a store that began empty. They take the
store's library at its word, and data that an earlier build saved isn't checked again.
- Frames are stored and counted only while consent stands, and a withdrawal is final. A session
  begins without consent, and a message changes only the consent of the session that it's applied
  to.
- With consent, a batch is accepted unless it contradicts a stored frame. Until it's erased, what's
  stored is exactly the frames of the accepted batches, however often and in whatever order they
  came.
- A session's count is the number of its stored frames, and reading them gives each once, in order.
  That LIST and REPORT pass these on is only tested.
- Consent is checked once a report has been made, so a withdrawal during the work counts. Without
  consent, the reply has at most two lines. That they tell nothing of the play is only tested.
- No command runs until its connection has given a token that the library accepts, and nothing else
  on a connection reaches the sessions.
- A game is sent only a status and parts of its own request. If no session has its key, that status
  doesn't depend on the sessions. The proofs say nothing of timing.
- No datagram can crash the parser.

**Also checked at run time:** on every change, that no frames are kept without consent, and that a
withdrawal is final; before each batch is stored and each report is made, that its frames are in
order.

**Also only tested:** the thresholds given below, a stall's limit, that activities change no
verdict, finding rhythms and bursts, gradual slowdown and menus, the report's other lines, reading
datagrams correctly, that a key writes to its own session, checking a token, that secrets stay out
of the log and the files are private, that confirmed frames survive a crash, and that erased ones
leave a running server's files within a day.

## The rules in detail
NOTES.md has the rules that must always hold, and the smaller ones about sessions and a report's
figures. Below, a *gap* is one or more frames that are missing or are a loading screen.

### Targets
A game may give its frames a *target*, which is the time allowed for each. A frame of play is *on
time* if it takes at most 1.2 times that. It's *late* if it takes at least 1.75 times that, and 5 ms
more than it.

### Stalls, lapses and hitches
One frame is *much longer* than another if it takes at least 2.5 times as long, and 10 ms more.

A *stall* is a run of one or more consecutive frames that are each much longer than 8 of the 16
frames before the run, and 8 of the 16 after it.
- Missing frames and loading screens are never among those 8. A frame that's on time can be, but
  it's never part of a stall, confirmed or not.
- Stalls that are close together don't hide each other. If the frame next to a run is that much
  shorter, then 8 such frames in a row further off will do for that side, with none missing between.
- **A stall lasts for up to 8 s, or for up to 80 frames however long they take.** A drop that's over
  both limits is a change of frame rate, and no hitch. It's measured between the nearest of those
  shorter frames on each side, so missing frames, pauses and any stall in the way count toward it.

A *lapse* is what lies between two runs of 8 on-time frames, if that's a stall's limit or less. From
the first run's start to the second's end there must be no gap, and just one target.

A frame is *long* if it's in a stall, or if it's late and in a lapse. A stall is one *hitch*. So are
long frames within 100 ms of each other, however long that goes on. A hitch's length is the total of
its frames of play, so pauses and gaps add nothing to it.

### Gaps and unconfirmed stalls
The 8 frames on each side of a wide gap, and at each end of a session, aren't checked for hitches. A
stall that one of those cuts into may be unconfirmed, or only partly found. A part with such a gap
on both sides may be missed.

A gap can also hide a hitch's start, or cut it into pieces. Each piece is a hitch in the report's
figures, so a bad connection can raise their count, though not their total length. After a gap, a
start counts as *seen* only if over 100 ms of calm play arrived just before it, or over 200 ms with
no gap in it longer than 100 ms. A late frame among on-time ones isn't calm.

An *unconfirmed stall* is a run outside all hitches that passes a stall's test on one side. On the
other, fewer than 8 frames lie between it and a gap or an end of the session, and a stall's limit is
measured to its own end.
- The start or the end of a lasting drop is one, if a gap falls within that limit of it.
- Runs that overlap or touch are one, but two with a gap between them are two.
- They aren't hitches, and are no evidence of a cause or a rhythm. Their frames count as smooth
  play, so a long one can be reported as slowness too.

### Approaches
A hitch's *approach* is the smooth play among the three frames that are numbered just before its
first, whatever their times. An activity is *in* a hitch if it's marked on the hitch's own frames or
on its approach. A marker doesn't count if it's any earlier or comes after the hitch. Nor does it if
its frame is lost, is a loading screen or is part of another hitch, but such a frame doesn't hide
the others of the three.

### Causes
Loading during play, saving and graphics preparation can be causes, but a loading screen can't. Each
comparison below has to hold twice: with smooth play counted in frames, and measured by the clock.
The report gives the share of the time. *Much commoner* means twice as common, or 25 points more.

An activity is named if it's in two or more hitches, is much commoner in the hitches than in smooth
play, and passes one of two tries. Its line counts the approaches, whichever try it passed.
1. **On their own frames.** With no approaches at all, it's much commoner in the hitches than in
   smooth play, and it passes despite losses.
2. **With approaches.** A brief and frequent activity lands in many approaches by luck alone. So it
   has to be beyond luck among all the hitches, favor the approaches, and pass despite losses.

Those terms mean the following.
- **Beyond luck.** It's much commoner in the hitches than in stretches of smooth play that are as
  long, and would be so by luck less than once in 1,000 times, which the two tries share. In the
  second, each stretch gets an approach too, of three frames or of the hitches' average approach
  time, whichever is longer. Luck may also have kept a rare activity out of smooth play. So the more
  of the time the hitches take, the more of them it has to be in: about six, if they take a quarter.
  Longer hitches are left out of that count if it's fifty times further beyond luck in the briefer
  ones.
- **Favors the approaches.** It's much commoner in the hitches' approaches than in the stretches'.
- **Passes despite losses.** It's in two or more of the hitches whose start was seen, and is beyond
  luck among those. That's repeated with just the smooth play that arrived as completely as the play
  around the activity's hitches did. If those begin in lapses, that's the play in which such a lapse
  would have arrived whole, with both of its runs. If the play has a gap, and late frames outside
  its hitches, the hitches of one lapse count once, apart from those that begin with a stall.

Hitches are otherwise taken to be independent. So one long activity that covers a busy scene is
named, and so may be one on a timer that they happen to keep step with. One long spell of judder is
one hitch, so it names no cause. Nor do many spells that are longer than the calm between them, if
the activity is also on a frame just before or after each.

### Rhythms
A rhythm has a period of up to 20 minutes and at least four hitches, or more if the period is short
or uneven or there are many other hitches. It may miss six beats in a row. A hitch is in no rhythm
unless its start was seen.

Up to six are found among all the hitches, and six more among each cause's. Periods within 2% of
each other are reported as one, and so is a multiple that mostly fills in another's missed beats. A
steady multiple that's mostly over six beats away from the other's hitches is its own rhythm. One or
more multiples of a timer's period may be reported if losses or other hitches hide many of its
beats, or if it varies by over a tenth.

**Bursts.** Hitches that keep to the same part of a cycle, cycle after cycle, are bursts on one
timer. They're one rhythm, which counts every hitch in that part, and the part is at least a tenth
of the cycle.
- That takes about ten bursts, 20 hitches and a period of a second or more. With less, or with
  bursts that fill over half of the period, there may be no rhythm, or now and then a wrong one.
- Bursts are missed if other hitches far outnumber them or fill most of the session, or if frames go
  missing in bursts with their period.
- Another timer is told apart if its hitches fall clear of the bursts by a tenth of their period or
  more. If it has bursts too, every second or third cycle, the two may be read as one. So they may
  if it falls near halfway between the bursts, and then with half of their period.

**Timers that share a beat.** Timers of 20 and 30 s that begin together have just the times of one
of 10 s that misses two beats in six. Such hitches are read as separate timers if nearly all lie in
runs of exact beats with none missed, and each timer's runs average six hitches or more, with four
that no faster timer has. Otherwise they're one timer that misses beats.
- A beat is exact to within two frames, or a thousandth of its period. One that's lost, or falls on
  a loading screen or in another hitch, doesn't break a run.
- A hitch that's on the beat of two timers counts for one. That's usually the faster, unless the
  slower would then have no two on consecutive beats.
- A timer of 10 s that misses just every fourth beat is read as two, of 20 and 40 s. Likewise,
  timers of 20 s from 0:20 and of 60 s from 0:30 are read as 20 and 30 s, unless the second has a
  marker that the first lacks.

**A timer that starts again** with each level has its own period. With under four hitches in most
levels, though, there may be no rhythm, or that of the levels. Pairs of hitches at random times may
be given the delay within a pair as a rhythm.

### Slowness
Smooth frames are judged in blocks of 20, and the last 20 are a block too. Fewer than 20 in all are
judged only if they last 10 s. Play can be slow in two ways, and may be reported in both.
- **Under 30 frames a second.** A block is that slow if it averages over 34 ms without its longest
  two frames, whatever its target. So a game that's locked to 30 isn't.
- **Below its target.** A block is below it if three or more of its frames are late, or if half or
  more have a target and aren't on time. Consecutive such blocks are a spell, which counts if its
  frames take a second or more.

### Gradual slowdown
A slowdown is measured in smooth play, without its quick spells. One of the whole session is looked
for first. Otherwise it's the stretch of a level that slowed by the greatest factor.

**The whole session** needs a minute of such play. Over eight parts, equal either in frames or in
time, frames have to get a fifth longer, never recover by more than a fifth of the rise, and make a
quarter of the rise outside the two largest steps. A part needs 20 frames.

**A level** is the play between loading screens, and missing frames don't end one. It's measured in
samples of 5 s and at least 20 frames, and what's left over is ignored. A stretch needs 90 s and
eight samples. Each eighth of it has to be 1% slower than the one before, with a quarter of the rise
outside the two largest steps. Frames have to end up a third longer, and stay so until the level
ends. So there a rise that takes under about a minute is a step, and one that the game comes back
from for 10 s is a heavier scene.

**Quick spells,** such as a map or a menu, are in none of a slowdown's times, figures or moments,
but they're smooth play for slowness and causes. They're found in blocks of half a second, both in
each level and across loading screens. At an end of either, one side will do.
- One of up to 5 s is left out if it's quicker than all the play for 10 s on each side: by a
  twentieth, or by up to a fifth if that play is uneven.
- A longer one is a menu only if it's much quicker, which is 2.5 times, than the play within about
  half a second on each side, and than over half of the session's other play, and at least 30 s of
  it. Any other is play, as is one that has a slowdown of its own.
- A menu counts as a *recovery*, which is the game coming back from a heavier scene, if it isn't
  much quicker than all of the play, or if it and a similar one before it each last a minute. The
  whole session then has to slow down with its recoveries put back, too.

## Finding your way in the code
It's all in src/.

| Job | Files |
|-|-|
| Starting up, and the two protocols | main, talk for agents, collector and wire for games |
| Stored sessions | state, pages |
| A session's play | frames, play |
| Running every test on it, and wording the result | diagnosis, report, targets, surroundings |
| Hitches | stalls, lapses, hitches, unconfirmed, onsets |
| Causes | causes, luck |
| Rhythms | rhythms, echoes, bursts, timers, merging |
| Slowness and slowdown | pace, slowdown, quick_spells |
| Small tools | chance, coverage, median |

A rule's tests are beside the file that has the rule, and main.tests tries the whole server on a
simulated network. The tests share their helpers through games.tests, beats.tests, outcomes.tests
and stall_models.tests. test/run.py tries the built server on real sockets, with full sessions.

`stet test` runs the tests, `stet prove` checks the proofs, and `sh .ci/run` does both in full.
