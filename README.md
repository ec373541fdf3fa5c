# Game Stutter Explainer

A server that collects frame timings from a player's game over UDP, finds the hitches, and tells a
support agent what probably causes them: an activity such as saving, a regular rhythm, or a gradual
slowdown. A game that's just slow is reported as slow.

A hitch is one or more stalls: runs of frames that are each much longer than the play before the run
and the play after it. **A stall lasts for up to 8 s, or for up to 80 frames however long they take.**
A drop that's over both limits is a change of frame rate, and no hitch.

An *unconfirmed stall* is a run outside all hitches that passes that test on one side. On the other,
fewer than 8 frames lie between it and a missing frame, a loading screen or an end of the session,
and the limit is measured to its own end. The report shows these, and doesn't call the game smooth.
They aren't hitches, and are no evidence of a cause or a rhythm.

A game may give its frames a *target*, which is the time allowed for each. A frame of play is *on
time* if it takes at most 1.2 times that, and is then never part of a stall. It's *late* if it takes
at least 1.75 times that, and 5 ms more. Late frames make a hitch too, if they lie between two runs
of 8 on-time frames that are no more than a stall's limit apart. **All of those frames have to
arrive, with one target and no loading screen.** Play outside hitches that keeps missing its target
for a second or more is slowness, and a game with any late frame isn't called smooth. The report has
a line for each target, up to five.

An activity is in a hitch if it's marked on the hitch's own frames, or on any of the three just
before. A moment says "during" for the first kind, and "just after" for the second. The three are
still smooth play. So a brief and frequent activity is in a far greater share of the hitches than of
smooth play by luck alone, and that doesn't make it a likely cause.

A gradual slowdown may span the session, or any stretch of 90 s or more between loading screens.
**Each eighth of such a stretch has to be 1% slower than the one before, and frames have to end up a
third longer and stay so** until the next loading screen or the session's end. There, a rise that
takes under about a minute is a step, and one that the game comes back from for 10 s is a heavier
scene. Missing frames don't end a level. **So if all of a loading screen is lost, the quick play
after it looks like a recovery, and hides that level's slowdown.**

A slowdown is measured without quick spells, such as a map or a menu. One of up to 5 s is left out
if it's quicker than all the play for 10 s on each side: by a twentieth, or by up to a fifth if that
play is uneven. **A longer one is a menu only if it's much quicker, which is 2.5 times,** than the
play within about half a second on each side, and than over half of the session's other play, and at
least 30 s of it. Any other is play, as is one that has a slowdown of its own. A menu is never in a
slowdown's figures or moments. But it counts as coming back from a heavier scene if it isn't much
quicker than all of the play, or if it and a similar one before it each last a minute.

Hitches that keep to the same part of a cycle, cycle after cycle, are bursts on one timer, and are
one rhythm. **That takes about ten bursts, 20 hitches and a period of a second or more.** With less,
or with bursts that fill over half of the period, there may be no rhythm, or now and then a wrong
one. Another timer is told apart if its hitches fall clear of the bursts by a tenth of their period
or more. If it has bursts too, every second or third cycle, the two may be read as one. So they may
if it falls near halfway between the bursts, and then with half of their period.

Timers of 20 and 30 s that begin together have just the times of one of 10 s that misses two beats
in six. **Such hitches are read as separate timers if nearly all lie in runs of exact beats with
none missed, and each timer's runs average six hitches or more,** with four that no faster timer
has. Otherwise they're one timer that misses beats. So one of 10 s that misses just every fourth is
read as two, of 20 and 40 s. Likewise, timers of 20 s from 0:20 and of 60 s from 0:30 are read as 20
and 30 s, unless the second has a marker that the first lacks.

A timer that starts again with each level has its own period. With under four hitches in most
levels, though, there may be no rhythm, or that of the levels. Pairs of hitches at random times may
be given the delay within a pair as a rhythm.

**A connection that's regularly patchy, such as for 14 s in every 28, can give random long stalls,
late frames or spells of judder a rhythm.** Only a rhythm of bursts is dropped when the losses have
it too.

## Try it
Build it with `stet build`, and start it in bash:

    TOKEN=$(python3 -c 'import secrets; print(secrets.token_hex(16))')
    AGENT_TOKENS=ann:$TOKEN tmp/main --games 127.0.0.1:9001 --agents 127.0.0.1:9000 --data data &

Once it says that it's listening, open a session, play a pretend game, and read the report:

    exec 3<> /dev/tcp/127.0.0.1/9000
    printf 'AUTH %s\nOPEN ticket 4711\n' "$TOKEN" >&3
    read -r _ <&3; read -r _ id key <&3
    demo/game.py 127.0.0.1:9001 "$key" hitches     # or slow, slowdown, missed_refreshes or none
    echo "REPORT $id" >&3
    read -r _ count <&3; head -n "$count" <&3

Part of what it prints:

    Likely cause: saving, in 9 of 34 hitches (26.5%) and 0.0% of smooth play.
      at 4:00.0 (frame 13714): 158.7 ms among frames of 16.6 ms, during loading and saving
    Rhythm: 9 hitches, about every 30.00 s, 9 of them during saving.
    Could be coincidence: loading, in 17 of 34 hitches (50.0%) and 42.8% of smooth play.

Add a frame rate, as in `missed_refreshes 60` or `none 144`, and the game says that it aims for it.

Neither protocol is encrypted. Keep the agents' port on a private network. Someone who can see a
game's datagrams can read them, and can write to that one session or withdraw it. The statuses also
tell them whether it has consent, and whether frames that they send contradict the stored ones.

## For agents
Send one command on each line, over TCP. AGENT_TOKENS has `name:token` pairs, separated by commas.

| Command | Reply |
|-|-|
| `AUTH token` | `OK`. It has to come first, and the connection is closed if it fails. |
| `OPEN label` | `OK id key`. Give the key to the player. It isn't shown again. |
| `LIST` | `OK n`, and n lines of `id consent frames opened agent label` |
| `REPORT id` | `OK n`, and the report's n lines. It covers all that has arrived so far. |
| `DELETE id` | `OK`. The session and its frames are erased. |

A refusal is `ERR` and one of `sign_in_first`, `bad_token`, `bad_command`, `bad_label`, `too_long`,
`no_such_session`, `full`, `try_later` or `unavailable`. After `unavailable`, an OPEN or a DELETE
may or may not have happened.

## For games
A datagram is `GSE1`, a byte for its kind, and the key's 16 bytes. It has at most 1,200 bytes in
all. Numbers are unsigned and big-endian, and times are in microseconds.

| Kind | Meaning | What follows the key |
|-|-|-|
| 1 | The player consents. | nothing |
| 2 | The player withdraws, which erases the frames and is final. | nothing |
| 3 | 1 to 233 consecutive frames | the first one's number (4 bytes) and start (8), and then for each frame its duration (4) and markers (1) |
| 4 | 1 to 232 consecutive frames with a target | the same, with the target (4 bytes) after the start |

Count frames and time from 0, when the streaming starts. The markers say what the game did at any
point in that frame: 1 for loading during play, 2 for saving, 4 for graphics preparation, and 8 for
a loading screen. The target is the time allowed for each of the frames, from 1,000 to 1,000,000. A
session may mix both kinds. Datagrams may be lost, repeated, reordered or overlapping.

**A marker may come up to three frames before a hitch's first frame,** so a game that queues frames
ahead can mark the one in which it asks for the work. That goes by the frames' numbers, whatever
their times. A marker doesn't count for a hitch if it's any earlier or comes after it, or if its
frame is lost, is a loading screen or is part of another hitch.

The answer is `GSE1`, the kind plus 128, a status, and the first frame's number (4 bytes, or 0 if
there's no valid one). The status is 0 for saved to disk, 1 for try later, 2 for invalid, 3 for an
unknown key, 4 for no consent, and 5 if the frames contradict earlier ones. Repeat a consent or a
withdrawal until it's answered. Repeating frames is optional. demo/game.py is a whole client.

## What's proved
That every session gets a report is only tested. The rules about hitches and reports hold of every
report that's finished.

**Hitches**
- Whichever frames are lost, each frame that counts as long is one that the game sent, and it's in a
  stall, or late between two on-time runs, among all the frames that the game sent. Nor do losses
  stretch a hitch or join two: from its start to its end, the game sent long frames that were
  consecutive or at most 100 ms apart. They can split one, though (NOTES.md).
- A frame that's on time never counts as long. That it's in no unconfirmed stall is only tested.
- Every frame that isn't on time, and is much longer than 8 of its neighbors on each side, is in a
  hitch. That says nothing of a frame beside a loading screen or a wide gap (NOTES.md). That a
  longer stall is found, and found whole, is only tested, as is finding the late frames between
  on-time runs. So are the numbers that define a stall, which the claims share with the code.
- The long frames that are found are grouped by the 100 ms rule. A hitch has the start, the end, the
  length, the markers and the count of long frames of its own frames. That its worst frame is its
  longest is only tested.
- An activity counts for a hitch just if it's marked on one of the hitch's frames, or on a smooth
  frame one to three numbers before the hitch. A "Likely cause" line counts that way. That moments,
  rhythms, coincidences and unexplained hitches do too is only tested.
- The smooth frames are exactly the frames of play outside all hitches.

**Reports**
- The play is exactly the received frames that aren't marked as a loading screen. Every line of a
  report follows from the play and from which frame numbers were loading screens, except the one
  that counts what was left out.
- The verdict gives the number of hitches that were found and their total length, and says slowness
  or gradual slowdown just if that was found. It's "smooth" just if nothing was found in 10 s or
  more of checked play, and no frame of play is late. If only unconfirmed stalls or late frames were
  found there, it gives the number of the stalls, or else of the late frames. Measuring the checked
  play is only tested.
- The verdict isn't "smooth" if up to 64 consecutive frames are each much longer than 8 of the 16 on
  one side of them, with fewer than 8 frames before a gap or an end on the other, and none of them
  is on time. The rest of the rule for unconfirmed stalls is only tested, against a slow model, and
  so are their lines in the report.
- Steady play has no hitches and no unconfirmed stalls. It's steady if no frame takes over twice as
  long as another, and none with a target takes over 1.4 times as long as another with one.
- Steady play of 20 frames or more is called slowness with no hitches if every frame takes over
  34 ms. So it is if every frame takes over 1.2 times its target, and the play lasts a second or
  more. There's no slowness if every smooth frame takes at most 34 ms, and is on time if it has a
  target. Finding a slow spell among quicker play is only tested.
- Each cause that was found has a "Likely cause" line with its own name and figures, and there are
  no other such lines. Writing seconds and percentages as decimals is only tested.
- No such line names an activity unless it's in two or more hitches, and its share of the hitches is
  at least a third higher than its share of smooth play, both by frames and by the clock. That's a
  low bar: a brief activity often clears it by luck, since a hitch and the three frames before it
  last much longer than one smooth frame. That luck or uneven losses don't get an activity named is
  only tested, and so is that a real cause is found.
- Of the rhythms that are found, no two have periods within 2% of each other. Each has two hitches
  that are at most a period and a tenth apart, since that's checked of every rhythm, and one that
  fails is dropped. That a rhythm is real, and has the right period, is only tested.

**Sessions.** The first three hold after every change to a store that began empty. They take the
store's library at its word, and data that an earlier build saved isn't checked again.
- Frames are stored and counted only while consent stands, and a withdrawal is final. A session
  begins without consent, and a message changes only the consent of the session that it's applied
  to.
- With consent, a batch is accepted unless it contradicts a stored frame. Until it's erased, what's
  stored is exactly the frames of the accepted batches, however often and in whatever order they
  came.
- A session's count is the number of its stored frames, and reading them gives each once, in order.
  That LIST and REPORT pass these on is only tested.
- Consent is checked once a report has been made, so a withdrawal during the work counts. Without
  consent, the reply has at most two lines. That they tell nothing of the play is only tested.
- No command runs until its connection has given a token that the library accepts, and nothing else
  on a connection reaches the sessions.
- A game is sent only a status and parts of its own request. If no session has its key, that status
  doesn't depend on the sessions. The proofs say nothing of timing.
- No datagram can crash the parser.

**Also checked at run time:** on every change, that no frames are kept without consent, and that a
withdrawal is final; before each batch is stored and each report is made, that its frames are in
order.

**Also only tested:** the thresholds in NOTES.md, a stall's limit, that activities change no
verdict, finding rhythms and bursts, gradual slowdown and menus, the report's other lines, reading
datagrams correctly, that a key writes to its own session, checking a token, that secrets stay out
of the log and the files are private, that confirmed frames survive a crash, and that erased ones
leave a running server's files within a day.
