# Reviews

## 2027-01-08, of bec6c1b
I ran the built server on real sockets, and found three bugs. Below, a game is a new session with
consent. Its frames are numbered from 0, have no pauses and no target, and all arrive, unless it
says otherwise. In the Python, a frame is its milliseconds and its markers.

### Bug 1. REPORT crashes on an ordinary session with two causes
Half an hour at 50 fps. Loading hitches come in the first 2 s of every 10, and shader hitches at
random. That's 88,077 frames, of which 160 are long with loading and 481 with graphics preparation.

    rng, frames, now = random.Random(1), [], 0
    while now < 1_800_000:
        if now % 10_000 < 2_000 and rng.random() < 0.01: frames.append((80, 1))
        elif rng.random() < 0.005: frames.append((80, 4))
        else: frames.append((20, 0))
        now += frames[-1][0]

- **Right:** a report with 600 hitches and both likely causes. That's what comes if the two markers
  are swapped, along with a rhythm of about 10 s.
- **Seen:** the agent's connection is reset with no reply. The log has `task stopped: Requires at
  src/rhythms.stet:246 (Int.ceil_div: require d > 0)`. It's the same on every try and after a
  restart, so the session can't be read. The server stays up.
- All of seeds 1 to 20 crash, and none does with the markers swapped. So did 4 of 10 five-minute
  games with chances of 0.1 and 0.02, and 4 of about 8,300 games of every shape.

### Bug 2. Pairs of hitches at random times get a rhythm that the game doesn't have
Something happens at random, after a wait of 10 to 50 s. It hitches once as it begins, and once as
it ends 10 s later.

    rng, frames = random.Random(1), []
    for _ in range(60):
        frames += [(20, 0)] * rng.randint(500, 2500) + [(80, 0)] + [(20, 0)] * 496 + [(80, 0)]
    frames += [(20, 0)] * 500

- **Right:** no rhythm, and 120 unexplained hitches. There's no timer, and no two hitches are less
  than 10 s apart. README.md allows a wrong rhythm only with a patchy connection, or now and then
  with few bursts or ones that fill over half of their period.
- **Seen:** "Rhythm: 70 hitches, about every 5.00 s." and "Rhythm: 33 hitches, about every 1.66 s."
  The agent is sent after two timers that don't exist.
- With 20 or 60 pairs that are 1.5, 2, 3, 5 or 10 s apart, all of seeds 1 to 20 get a rhythm. With
  10 pairs, over half do. Pairs that are 0.5 s apart get none.

### Bug 3. A rare activity is named by luck far more often than once in 1,000 times
Send 30 runs of 200 to 700 frames of 20 ms, each followed by one of 1,000 ms, and then 100 of 20 ms.
Pick two instants of the session at random, and mark the frames that cover them as saving. So saving
is as likely in any second of smooth play as in any second of a hitch.

- **Right:** saving is named in at most about 2 of 2,000 such games. NOTES.md names an activity only
  if it "would be so by luck less than once in 1,000 times". Hitches take a tenth of the time here,
  so both saves land in them once in 100.
- **Seen:** "Likely cause: saving, in 2 of 30 hitches (6.7%) and 0.0% of smooth play." in 27 of
  2,000 games. With runs of 50 to 250 frames it's 126 of 2,000.
- One such game, in which hitches take a quarter of the time, so that luck does this once in 17:

      frames = []
      for i in range(30):
          frames += [(20, 0)] * (50 + i * i * 37 % 200) + [(1000, 2 if i in (7, 19) else 0)]
      frames += [(20, 0)] * 100

### For the owner to decide
README.md or NOTES.md allows each of these, but each could mislead an agent.
1. **An early marker is much weaker evidence than one on the long frame, if the hitches are long.**
   Send runs of 4,000 and 6,000 frames of 20 ms, each followed by one of 5,000 ms, and then 4,000 of
   20 ms. Mark only the frame before each freeze as graphics preparation. Both are "Unexplained",
   and it "Could be coincidence". Mark the freezes instead, and it's the likely cause. It's the same
   with three freezes of 2 s in a minute, or 30 of 4 s with 3 to 5 s between them.
2. **A freeze with a wide gap on both sides is "smooth".** Send 1,000 frames of 20 ms, one of
   5,000 ms, and 1,000 of 20 ms. Lose frames 980 to 997 and 1,003 to 1,019. The freeze arrived, and
   no line mentions it.
3. **Lost loading screens make a slowdown "smooth".** Two levels each sink from 14 to 30 ms over
   9,000 frames, and a third stays at 14 ms. It's a gradual slowdown only if the screens arrive.
4. **A drop that's just over a stall's limit is "smooth"** without targets, if it stays above
   30 fps: 300 frames of 30 ms between two runs of 5,000 of 7 ms.
5. **A patchy connection gives random stalls its rhythm.** With stalls of 60 frames, and a tenth of
   the frames lost for 14 s in every 28, all 10 games got one, such as "about every 27.88 s".
6. **An activity on a timer that keeps step with the hitches is named.** In the ticket's usual game,
   mark saving on every 16th frame from frame 12. It's the likely cause, though 30 of every 31 saves
   have no hitch after them.
7. **One long spell of judder names no cause.** For 48 s, every fourth frame takes 100 ms and is
   marked saving, and no other is. That's one unexplained hitch, and "Could be coincidence".

### Tried, with nothing wrong
- Markers on the long frame, one, three and four frames before it, one after it, and before a pause.
- Empty, oversized, repeated and contradictory datagrams, unknown keys, and the largest numbers and
  times. Odd labels and commands, CRLF, half-closed connections, and callers with no valid token.
- Four senders at once, with shuffled and overlapping batches. A kill and a restart after frames, a
  withdrawal and a DELETE. A second server on the same data, and data files cut short, are refused.
- About 2,400 games with random hitches and three bystanders, with and without targets and losses.
  Three named one, all in games with long and frequent hitches, as in bug 3.
- Seven sessions of 2,000,000 frames. The slowest report took 22 s, for 144,132 hitches, and the
  server used up to 324 MB.

## 2027-01-08, of dbe1798
The code is the same as above, so bugs 1 to 3 stand. I ran the built server, looked mainly at
slowdowns, real timers and load, and found three more. They're numbered on from those, worst first.
Games are written as above, with these helpers:

    def rise(a, b, n): return [(a + (b - a) * i / n, 0) for i in range(n)]

    def timers(seconds, *each):  # each has its times in seconds, and its marker
        due = sorted((t, m) for times, m in each for t in times)
        frames, now = [], 0
        while now < 1000 * seconds:
            hits = [m for t, m in due if 1000 * t <= now]
            del due[:len(hits)]
            frames.append((100, sum(hits)) if hits else (20, 0))
            now += frames[-1][0]
        return frames

### Bug 4. One second of quick frames turns a gradual slowdown into "smooth"
A game sinks from 14 to 21 ms in three minutes, and stays there for over ten. Halfway through those,
the player opens a map for one second.

    frames = rise(14, 21, 10000) + [(21, 0)] * 15000 + [(7, 0)] * 143 + [(21, 0)] * 15000

- **Right:** "Verdict: gradual slowdown, no hitches.", as it is if that second is left out or lost.
  README.md sets a rise aside as a heavier scene if the game comes back from it for 10 s.
- **Seen:** "Verdict: smooth." It's the same with 50 quick frames (0.35 s), or 2 s of 14 ms frames.
- Of 20 games with three levels that each sink from 14 to 21 ms, all had a slowdown. With one menu
  of 2 s in the last minute or so of each level, one did.
- A rise over the whole session is lost too, if the player quits through a menu of 3 s:
  `rise(14, 30, 50000) + [(3, 0)] * 1000` is "smooth".

### Bug 5. An exact timer is reported at a fraction of its period
The game saves after every 60 s of a level, and nothing else hitches. There are 12 levels of two to
five minutes.

    rng, frames = random.Random(1), []
    for _ in range(12):
        frames += ([(20, 0)] * 2995 + [(100, 2)]) * rng.randint(2, 4)
        frames += [(20, 0)] * rng.randint(100, 2900) + [(20, 8)] * 500

- **Right:** about every 60 s, or at worst no rhythm. No two hitches are less than 60 s apart.
  NOTES.md allows a multiple of a period if beats are hidden, but never a fraction.
- **Seen:** a rhythm of 32 hitches, "about every 15.00 s". Of seeds 1 to 40, 29 get about 15, 20 or
  30 s. Unlike in bug 2 there's a real timer here, and the agent isn't told its period.
- Two timers that both begin with the game get one period that neither has. Loading every 50 s and
  saving every 60 s give "Rhythm: 59 hitches, about every 10.00 s, 35 of them during loading." With
  the saves 3 s later, both are right. Likewise 20 and 30 s give 10 s, and 120 and 180 s give 60 s.

      frames = timers(1800, (range(50, 1800, 50), 1), (range(60, 1800, 60), 2))

- A timer that has stopped takes over a later one. This has hitches every 5 s until 2:30, and then
  only saves every 30 s. It gives "Rhythm: 84 hitches, about every 5.00 s, 54 of them during saving."

      frames = timers(1800, (range(5, 151, 5), 0), (range(180, 1800, 30), 2))

### Bug 6. A menu gives a slowdown a wrong start, and a frame rate that the game never had
A game sinks steadily from 71 to 33 fps in 18 minutes, with 30 s in a menu along the way.

    play = rise(14, 30, 50000)
    frames = play[:25000] + [(3, 0)] * 10000 + play[25000:]

- **Right:** figures and moments that the play had. Without the menu it's "from 67.1 fps to
  34.6 fps", from 0:00.0. From about 45 fps, after the menu, would be true too.
- **Seen:** "Gradual slowdown: from 88.5 fps to 36.4 fps.", and "at 7:00.8 (frame 23662): frames
  take 11.3 ms". That frame takes 21.6 ms, and every frame within 29 s of it takes over 21 ms.

### For the owner to decide
README.md or NOTES.md allows each of these too. They're numbered on from the seven above.

8. **Three steady levels can be a "gradual slowdown".** Send 20,000 frames each of 14, 17 and 20 ms,
   with loading screens between. Nothing is gradual. Of 200 games with three steady levels at random
   rates, 11 were called that. So is a game that meets targets of 120, 90 and then 60 fps.
9. **The worst freeze isn't shown if it falls on a rhythm's beat.** Send 47 frames of 20 ms and one
   of 60 ms, 201 times, and then 100 of 20 ms. Make the 101st long frame take 5,000 ms. The only
   moments are three of 60 ms, and the freeze shows only in the verdict's total.
10. **Many small hitches hide the cause of the big ones.** In half an hour, each of 20 saves is marked
    for 6 s and freezes the game for 2 s of those. There are 1,400 random hitches of 60 ms. Saving
    "Could be coincidence", and its freezes are the moments of "Unexplained".
11. **A session that's past its 2,000,000 frames doesn't say so.** At 500 fps that's 67 minutes.
    Twenty later freezes were refused as invalid, and the agent read "smooth" and "0 frames missing".
12. **Slowness has no cause or rhythm.** A drop to 10 fps for 9 s at each of 20 saves, 59 s apart, is
    "slowness, no hitches", and no line mentions saving.
13. **Regular stutter just under the thresholds is "smooth".** One game has no target, and takes
    33.3 ms but 66.7 ms for every tenth frame, so it averages 27.3 fps. Another aims for 60 fps, and
    has 18 frames of 28 ms after every 120 that are on time.

### Tried, with nothing wrong
- One unbroken timer of 0.3 s to 20 minutes, at 30, 60 or 144 fps, never got a wrong period. Nor did
  ones at 60 fps that vary by up to a tenth, lie among random hitches, or have long or paired hitches.
- About 13,000 games of mixed rates, targets, pauses, losses and loading screens. None crashed.
- 10,010 OPENs from 16 callers, a LIST of 10,000, and eight DELETEs of one session at once.
- Twelve full reports at once while 300 games streamed. Every datagram was saved, and four reports
  got `try_later` after a minute. A DELETE and a SIGTERM during a report.
- Five kills while 12 senders were busy, with the data reached through a link. No confirmed frame
  was lost.
- Fourteen sessions of up to 2,000,000 frames that were shaped to be slow, two at a time. The slowest
  report took 20 s, and the server used up to 650 MB.

I didn't try that erased frames leave a real server's files within a day, either.
