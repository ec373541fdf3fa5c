#!/usr/bin/env python3
"""A pretend game, and an example of a client: game.py HOST:PORT KEY TROUBLE [FPS]

It consents for its player, and then sends five minutes of play as fast as the server takes it.
With FPS, it tells the server that it aims for that frame rate.
"""
import random
import socket
import struct
import sys

CONSENT, WITHDRAW, FRAMES, AIMED_FRAMES = 1, 2, 3, 4
LOADING, SAVING, GRAPHICS, LOADING_SCREEN = 1, 2, 4, 8
STATUSES = ["saved", "try_later", "invalid", "unknown_key", "no_consent", "conflict"]
TROUBLES = ["none", "hitches", "slow", "slowdown", "missed_refreshes"]


class Client:
    def __init__(self, address, key):
        self.key = bytes.fromhex(key)
        self.socket = socket.socket(socket.AF_INET, socket.SOCK_DGRAM)
        self.socket.connect(address)
        self.socket.settimeout(1)

    def send(self, kind, body=b""):
        """Sends a datagram until it's answered, and returns the status."""
        for _ in range(30):
            self.socket.send(b"GSE1" + bytes([kind]) + self.key + body)
            try:
                while True:
                    answer = self.socket.recv(64)
                    is_ours = answer[4] == 128 + kind and answer[6:] == (body[:4] or bytes(4))
                    if is_ours and STATUSES[answer[5]] != "try_later":
                        return STATUSES[answer[5]]
            except socket.timeout:
                pass
        return "no answer"


def batches(frames, size, target=None):
    """Turns a list of (microseconds, markers) into the kinds and bodies of datagrams."""
    kind, aim = (FRAMES, b"") if target is None else (AIMED_FRAMES, struct.pack(">I", target))
    start = 0
    for first in range(0, len(frames), size):
        batch = frames[first:first + size]
        entries = b"".join(struct.pack(">IB", *frame) for frame in batch)
        yield kind, struct.pack(">IQ", first, start) + aim + entries
        start += sum(duration for duration, _ in batch)


def play(trouble, seconds=300):
    rng = random.Random(1)
    frames, now, next_save = [], 0, 30
    while now < seconds:
        ms = {"slow": 45, "slowdown": 14 + 12 * now / seconds}.get(trouble, 16.7)
        markers = LOADING if now % 7 < 3 else 0
        if now < 8:
            ms, markers = rng.choice([5, 5, 5, 400]), LOADING_SCREEN
        elif trouble == "hitches" and now >= next_save:
            ms, markers = rng.uniform(120, 160), markers | SAVING
            next_save += 30
        elif trouble == "hitches" and rng.random() < 0.001:
            ms, markers = rng.uniform(50, 300), markers | GRAPHICS
        elif trouble == "missed_refreshes" and len(frames) % 59 == 0:
            ms, markers = 2 * ms, markers | GRAPHICS
        duration = round(1000 * (ms + rng.uniform(-0.5, 0.5)))
        frames.append((duration, markers))
        now += duration / 1e6
    return frames


def main(address, key, trouble, fps=None):
    host, port = address.rsplit(":", 1)
    client = Client((host, int(port)), key)
    if (status := client.send(CONSENT)) != "saved":
        sys.exit(status)
    target = None if fps is None else round(1e6 / float(fps))
    for index, (kind, body) in enumerate(batches(play(trouble), 60, target)):
        is_lost = index % 23 == 11
        if not is_lost and (status := client.send(kind, body)) != "saved":
            sys.exit(status)


if __name__ == "__main__":
    if len(sys.argv) not in (4, 5) or sys.argv[3] not in TROUBLES:
        sys.exit(f"usage: game.py HOST:PORT KEY {'|'.join(TROUBLES)} [FPS]")
    main(*sys.argv[1:])
