# Notes

## Open questions about the spec
- **What is a low frame rate?** The spec gives no number, and games aim at different rates. Here
  it's under 30 frames a second, so a game that's locked to 30 isn't called slow.
- **Is loading a cause, or is it excluded?** The spec says both. So there are two markers: loading
  during play can be a cause, and a loading screen is excluded.
- **How does a player consent?** Here an agent gives the player a key, and the game sends it in a
  consent message once the player agrees. The server has to trust the game to have asked.
- **How long may timings be kept?** Here, until the player withdraws or an agent deletes the session.

## Rules that must always hold
1. A bad connection is never blamed on my game: losing datagrams never makes a frame count as long.
2. Nothing that happens on a loading screen counts against the game.
3. If my game is steadily slow, I'm told that it's slow, and not that it hitches.
4. An activity that's just as common during smooth play is never named as a cause.
5. Nothing of my play is kept before I consent, or after I withdraw.
6. A frame counts once, however often and in whatever order it arrives.
7. Only a support agent can read about my session.
