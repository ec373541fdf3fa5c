# Reviews

## 2027-01-08, of bec6c1b
I ran the built server on real sockets, and found three bugs. Below, a game is a new session with
consent. Its frames are numbered from 0, have no pauses and no target, and all arrive, unless it
says otherwise. In the Python, a frame is its milliseconds and its markers.

### Bug 1. REPORT crashes on an ordinary session with two causes
Half an hour at 50 fps. Loading hitches come in the first 2 s of every 10, and shader hitches at
random. That's 88,077 frames, of which 160 are long with loading and 481 with graphics preparation.

    rng, frames, now = random.Random(1), [], 0
    while now < 1_800_000:
        if now % 10_000 < 2_000 and rng.random() < 0.01: frames.append((80, 1))
        elif rng.random() < 0.005: frames.append((80, 4))
        else: frames.append((20, 0))
        now += frames[-1][0]

- **Right:** a report with 600 hitches and both likely causes. That's what comes if the two markers
  are swapped, along with a rhythm of about 10 s.
- **Seen:** the agent's connection is reset with no reply. The log has `task stopped: Requires at
  src/rhythms.stet:246 (Int.ceil_div: require d > 0)`. It's the same on every try and after a
  restart, so the session can't be read. The server stays up.
- All of seeds 1 to 20 crash, and none does with the markers swapped. So did 4 of 10 five-minute
  games with chances of 0.1 and 0.02, and 4 of about 8,300 games of every shape.

### Bug 2. Pairs of hitches at random times get a rhythm that the game doesn't have
Something happens at random, after a wait of 10 to 50 s. It hitches once as it begins, and once as
it ends 10 s later.

    rng, frames = random.Random(1), []
    for _ in range(60):
        frames += [(20, 0)] * rng.randint(500, 2500) + [(80, 0)] + [(20, 0)] * 496 + [(80, 0)]
    frames += [(20, 0)] * 500

- **Right:** no rhythm, and 120 unexplained hitches. There's no timer, and no two hitches are less
  than 10 s apart. README.md allows a wrong rhythm only with a patchy connection, or now and then
  with few bursts or ones that fill over half of their period.
- **Seen:** "Rhythm: 70 hitches, about every 5.00 s." and "Rhythm: 33 hitches, about every 1.66 s."
  The agent is sent after two timers that don't exist.
- With 20 or 60 pairs that are 1.5, 2, 3, 5 or 10 s apart, all of seeds 1 to 20 get a rhythm. With
  10 pairs, over half do. Pairs that are 0.5 s apart get none.

### Bug 3. A rare activity is named by luck far more often than once in 1,000 times
Send 30 runs of 200 to 700 frames of 20 ms, each followed by one of 1,000 ms, and then 100 of 20 ms.
Pick two instants of the session at random, and mark the frames that cover them as saving. So saving
is as likely in any second of smooth play as in any second of a hitch.

- **Right:** saving is named in at most about 2 of 2,000 such games. NOTES.md names an activity only
  if it "would be so by luck less than once in 1,000 times". Hitches take a tenth of the time here,
  so both saves land in them once in 100.
- **Seen:** "Likely cause: saving, in 2 of 30 hitches (6.7%) and 0.0% of smooth play." in 27 of
  2,000 games. With runs of 50 to 250 frames it's 126 of 2,000.
- One such game, in which hitches take a quarter of the time, so that luck does this once in 17:

      frames = []
      for i in range(30):
          frames += [(20, 0)] * (50 + i * i * 37 % 200) + [(1000, 2 if i in (7, 19) else 0)]
      frames += [(20, 0)] * 100

### For the owner to decide
README.md or NOTES.md allows each of these, but each could mislead an agent.
1. **An early marker is much weaker evidence than one on the long frame, if the hitches are long.**
   Send runs of 4,000 and 6,000 frames of 20 ms, each followed by one of 5,000 ms, and then 4,000 of
   20 ms. Mark only the frame before each freeze as graphics preparation. Both are "Unexplained",
   and it "Could be coincidence". Mark the freezes instead, and it's the likely cause. It's the same
   with three freezes of 2 s in a minute, or 30 of 4 s with 3 to 5 s between them.
2. **A freeze with a wide gap on both sides is "smooth".** Send 1,000 frames of 20 ms, one of
   5,000 ms, and 1,000 of 20 ms. Lose frames 980 to 997 and 1,003 to 1,019. The freeze arrived, and
   no line mentions it.
3. **Lost loading screens make a slowdown "smooth".** Two levels each sink from 14 to 30 ms over
   9,000 frames, and a third stays at 14 ms. It's a gradual slowdown only if the screens arrive.
4. **A drop that's just over a stall's limit is "smooth"** without targets, if it stays above
   30 fps: 300 frames of 30 ms between two runs of 5,000 of 7 ms.
5. **A patchy connection gives random stalls its rhythm.** With stalls of 60 frames, and a tenth of
   the frames lost for 14 s in every 28, all 10 games got one, such as "about every 27.88 s".
6. **An activity on a timer that keeps step with the hitches is named.** In the ticket's usual game,
   mark saving on every 16th frame from frame 12. It's the likely cause, though 30 of every 31 saves
   have no hitch after them.
7. **One long spell of judder names no cause.** For 48 s, every fourth frame takes 100 ms and is
   marked saving, and no other is. That's one unexplained hitch, and "Could be coincidence".

### Tried, with nothing wrong
- Markers on the long frame, one, three and four frames before it, one after it, and before a pause.
- Empty, oversized, repeated and contradictory datagrams, unknown keys, and the largest numbers and
  times. Odd labels and commands, CRLF, half-closed connections, and callers with no valid token.
- Four senders at once, with shuffled and overlapping batches. A kill and a restart after frames, a
  withdrawal and a DELETE. A second server on the same data, and data files cut short, are refused.
- About 2,400 games with random hitches and three bystanders, with and without targets and losses.
  Three named one, all in games with long and frequent hitches, as in bug 3.
- Seven sessions of 2,000,000 frames. The slowest report took 22 s, for 144,132 hitches, and the
  server used up to 324 MB.
