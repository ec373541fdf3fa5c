# Game Stutter Explainer

A server that collects frame timings from a player's game over UDP, finds the hitches, and tells a
support agent what probably causes them: an activity such as saving, a regular rhythm, or a gradual
slowdown. A game that's just slow is reported as slow.

A hitch is one or more stalls: runs of frames that are each much longer than the play before the run
and the play after it. **A stall lasts for up to 8 s, or for up to 80 frames however long they take.**
A drop that's over both limits is a change of frame rate, and no hitch.

## Try it
Build it with `stet build`, and start it in bash:

    TOKEN=$(python3 -c 'import secrets; print(secrets.token_hex(16))')
    AGENT_TOKENS=ann:$TOKEN tmp/main --games 127.0.0.1:9001 --agents 127.0.0.1:9000 --data data &

Once it says that it's listening, open a session, play a pretend game, and read the report:

    exec 3<> /dev/tcp/127.0.0.1/9000
    printf 'AUTH %s\nOPEN ticket 4711\n' "$TOKEN" >&3
    read -r _ <&3; read -r _ id key <&3
    demo/game.py 127.0.0.1:9001 "$key" hitches     # or slow, slowdown or none
    echo "REPORT $id" >&3
    read -r _ count <&3; head -n "$count" <&3

Part of what it prints:

    Likely cause: saving, in 9 of 34 hitches (26.5%) and 0.0% of smooth play.
      at 4:00.0 (frame 13714): 158.7 ms among frames of 16.6 ms, during loading and saving
    Rhythm: 9 hitches, about every 30.00 s, 9 of them during saving.
    Could be coincidence: loading, in 17 of 34 hitches (50.0%) and 42.8% of smooth play.

Neither protocol is encrypted. Keep the agents' port on a private network. Someone who can see a
game's datagrams can read them, and can write to that one session or withdraw it.

## For agents
Send one command on each line, over TCP. AGENT_TOKENS has `name:token` pairs, separated by commas.

| Command | Reply |
|-|-|
| `AUTH token` | `OK`. It has to come first, and the connection is closed if it fails. |
| `OPEN label` | `OK id key`. Give the key to the player. It isn't shown again. |
| `LIST` | `OK n`, and n lines of `id consent frames opened agent label` |
| `REPORT id` | `OK n`, and the report's n lines. It covers all that has arrived so far. |
| `DELETE id` | `OK`. The session and its frames are erased. |

A refusal is `ERR` and one of `sign_in_first`, `bad_token`, `bad_command`, `bad_label`, `too_long`,
`no_such_session`, `full`, `try_later` or `unavailable`. After `unavailable`, an OPEN or a DELETE
may or may not have happened.

## For games
A datagram is `GSE1`, a byte for its kind, and the key's 16 bytes. It has at most 1,200 bytes in
all. Numbers are unsigned and big-endian, and times are in microseconds.

| Kind | Meaning | What follows the key |
|-|-|-|
| 1 | The player consents. | nothing |
| 2 | The player withdraws, which erases the frames and is final. | nothing |
| 3 | 1 to 233 consecutive frames | the first one's number (4 bytes) and start (8), and then for each frame its duration (4) and markers (1) |

Count frames and time from 0, when the streaming starts. The markers say what the game did at any
point in that frame: 1 for loading during play, 2 for saving, 4 for graphics preparation, and 8 for
a loading screen. Datagrams may be lost, repeated, reordered or overlapping.

The answer is `GSE1`, the kind plus 128, a status, and the first frame's number (4 bytes, or 0 if
there's no valid one). The status is 0 for saved to disk, 1 for try later, 2 for invalid, 3 for an
unknown key, 4 for no consent, and 5 if the frames contradict earlier ones. Repeat a consent or a
withdrawal until it's answered. Repeating frames is optional. demo/game.py is a whole client.

## What's proved
- Whichever frames are lost, each hitch's worst frame is one that the game sent, and it's in a stall
  among all the frames that the game sent.
- Every frame that's much longer than its own neighbors is in a hitch. That a longer stall is found,
  and found whole, is only tested.
- The play that's searched for findings is exactly the received frames that aren't marked as a
  loading screen.
- If no frame of play takes over twice as long as another, there are no hitches. If there are also
  20 or more, and all take over 34 ms, slowness is found.
- An activity is a cause only if it's in two or more hitches, and its share of the hitches is at
  least a third higher than its share of smooth play, both by frames and by the clock. Picking out
  the smooth frames and gathering a hitch's markers are only tested.
- Merging a batch with nearby frames loses none and makes none up. That it accepts a valid batch,
  and storing the result, are only tested.
- No datagram can crash the parser.

**Checked at run time:** on every change, that no frames are kept without consent, and that a
withdrawal is final; on every merge, that no frame number is used twice.

**Only tested:** the thresholds in NOTES.md, a stall's limit, the grouping of hitches, that a real
cause is named and a coincidence isn't, rhythms, gradual slowdown, the report's wording, reading
datagrams correctly, signing in, and that confirmed frames survive a crash.
