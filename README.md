# Game Stutter Explainer

A server that collects frame timings from players' games, and explains their stutter to support
agents.
