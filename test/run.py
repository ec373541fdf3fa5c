#!/usr/bin/env python3
"""Tries the built server on real sockets: the demo's games at once, a kill, and a full session.

The test runner sets PROGRAM and PORT.
"""
import os
import random
import select
import socket
import subprocess
import sys
import time
from concurrent.futures import ThreadPoolExecutor

sys.dont_write_bytecode = True
PROJECT = os.path.join(os.path.dirname(os.path.abspath(__file__)), "..")
sys.path.insert(0, os.path.join(PROJECT, "demo"))
import game

ADDRESS = ("127.0.0.1", int(os.environ["PORT"]))
TOKEN = os.urandom(16).hex()


def start_server():
    address = "%s:%d" % ADDRESS
    server = subprocess.Popen(
        [os.environ["PROGRAM"], "--games", address, "--agents", address],
        env={**os.environ, "AGENT_TOKENS": f"ann:{TOKEN}"},
        stdout=subprocess.PIPE,
    )
    assert server.stdout.readline().startswith(b"listening"), "the server didn't start"
    return server


def ask(command):
    """Returns the reply's first line, or the lines of a listing."""
    with socket.create_connection(ADDRESS, timeout=120) as connection:
        connection.sendall(f"AUTH {TOKEN}\n{command}\n".encode())
        replies = connection.makefile()
        assert replies.readline() == "OK\n"
        first = replies.readline().strip()
        assert first.startswith("OK"), first
        if not command.startswith(("LIST", "REPORT")):
            return first
        return [replies.readline().rstrip() for _ in range(int(first.split()[1]))]


def play_demo(trouble, fps=None):
    _, session, key = ask(f"OPEN {trouble}").split()
    game.main("%s:%d" % ADDRESS, key, trouble, fps)
    return session


def expect_findings(session, *beginnings):
    report = ask(f"REPORT {session}")
    kinds = ("Verdict", "Likely", "Rhythm", "Slowness", "Gradual")
    findings = [line for line in report if line.startswith(kinds)]
    assert len(findings) == len(beginnings), "\n".join(report)
    assert all(map(str.startswith, findings, beginnings)), "\n".join(report)


def check_demos(sessions):
    expect_findings(sessions["none"], "Verdict: smooth.")
    expect_findings(sessions["missed_refreshes"], "Verdict: smooth.")
    expect_findings(sessions["slow"], "Verdict: slowness, no hitches.", "Slowness")
    expect_findings(sessions["slowdown"], "Verdict: gradual slowdown, no hitches.", "Gradual")
    expect_findings(
        sessions["hitches"],
        "Verdict: ",
        "Likely cause: graphics preparation",
        "Likely cause: saving",
        "Rhythm: 9 hitches, about every 30.00 s, 9 of them during saving.",
    )


def check_readme_example(session):
    """The report that README.md shows, after its heading, is what the demo gets."""
    with open(os.path.join(PROJECT, "README.md")) as readme:
        shown = readme.read().split("    Session 1: ticket 4711\n")[1].split("\n\n")[0]
    report = ask(f"REPORT {session}")
    assert report[1:] == [line[4:] for line in shown.splitlines()], "\n".join(report)


def check_demos_with_targets():
    expect_findings(play_demo("none", 60), "Verdict: smooth.")
    expect_findings(play_demo("none", 144), "Verdict: slowness, no hitches.", "Slowness")
    expect_findings(
        play_demo("missed_refreshes", 60),
        "Verdict: ",
        "Likely cause: graphics preparation",
        "Rhythm: ",
    )


def check_full(frames, *beginnings, target=None):
    _, session, key = ask("OPEN full").split()
    assert game.Client(ADDRESS, key).send(game.CONSENT) == "saved"
    datagrams = list(game.batches(frames, 233 if target is None else 232, target))

    def send_share(lane):
        client = game.Client(ADDRESS, key)
        assert all(client.send(*datagram) == "saved" for datagram in datagrams[lane::32])

    began = time.monotonic()
    with ThreadPoolExecutor(32) as pool:
        list(pool.map(send_share, range(32)))
    sent = time.monotonic()
    assert ask("LIST")[-1].startswith(f"{session} given 2000000 ")
    expect_findings(session, *beginnings)
    print(f"a full session: sent in {sent - began:.1f} s, read in {time.monotonic() - sent:.1f} s")
    return session, key


def check_full_session_of_bursts():
    """It has bursts every 10 s, sinks for two minutes after an hour, and ends in a freeze."""
    rng, frames, now = random.Random(1), [], 0
    while len(frames) < 1_999_999:
        usual = 10_000 + min(max(now - 3_600_000_000, 0), 120_000_000) // 24_000
        is_long = now % 10_000_000 < 3_000_000 and rng.random() < 0.05
        frames.append((60_000 if is_long else usual, 0))
        now += frames[-1][0]
    frames.append((5_000_000, 0))
    slowdown = "Gradual slowdown: from 100.0 fps to 66.7 fps."
    session, _ = check_full(frames, "Verdict: ", "Rhythm: ", slowdown)
    report = "\n".join(ask(f"REPORT {session}"))
    assert "about every 10.00 s." in report, report
    assert "5000.0 ms among frames of 15.0 ms" in report, report


def check_full_session_with_timers_and_menus():
    """It sinks all along, with timers of 20 and 30 s, a map every minute and one long menu."""
    frames, now, beat = [], 0, 1
    while len(frames) < 2_000_000:
        is_quick = 3_000_000 < now % 60_000_000 < 6_000_000 or 3_600 <= now // 1_000_000 < 3_900
        frame = (3_000 if is_quick else 10_000 + len(frames) // 200, 0)
        if now >= beat * 10_000_000:
            markers = game.LOADING * (beat % 2 == 0) | game.SAVING * (beat % 3 == 0)
            frame = (100_000, markers) if markers else frame
            beat += 1
        frames.append(frame)
        now += frame[0]
    causes = ("Likely cause: loading", "Likely cause: saving")
    slowdown = "Gradual slowdown: from 95.2 fps to 51.8 fps."
    session, _ = check_full(frames, "Verdict: ", *causes, "Rhythm: ", "Rhythm: ", slowdown)
    report = "\n".join(ask(f"REPORT {session}"))
    assert "about every 20.00 s" in report and "about every 30.00 s" in report, report


def check_full_session_with_target():
    """It misses refreshes at each save and at random, and then runs at half its rate to the end."""
    rng = random.Random(1)
    frames = [
        (14_000, game.SAVING)
        if 100 <= i % 5_000 < 160
        else (14_000 if rng.random() < 0.005 else 7_000, 0)
        for i in range(1_900_000)
    ] + [(14_000, 0)] * 100_000
    slowness = "Slowness: 23:20.0 of play was below its target, at 71.4 fps on average."
    check_full(frames, "Verdict: ", "Likely cause: saving", "Rhythm: ", slowness, target=7_000)


def check_full_session_with_early_markers():
    """Each shader is marked one to three frames early, and a tenth of all frames are loading."""
    rng = random.Random(1)
    frames = [[7_000, game.LOADING if rng.random() < 0.1 else 0] for _ in range(2_000_000)]
    for long in rng.sample(range(3, len(frames)), 10_000):
        frames[long][0] = 18_000
        frames[long - rng.randint(1, 3)][1] |= game.GRAPHICS
    check_full(frames, "Verdict: ", "Likely cause: graphics preparation")


def check_full_session():
    """Two million frames, with a save of 60 in every 5,000 and about 10,000 other hitches."""
    rng = random.Random(1)
    frames = [
        (45_000, game.SAVING)
        if 100 <= i % 5_000 < 160
        else (40_000 if rng.random() < 0.005 else 7_000, 0)
        for i in range(2_000_000)
    ]
    session, key = check_full(frames, "Verdict: ", "Likely cause: saving", "Rhythm: ")
    check_withdrawal_during_report(session, key)
    assert ask("LIST")[-1].startswith(f"{session} withdrawn 0 ")


def check_withdrawal_during_report(session, key):
    """Work takes no time in a scene, so only a real report is slow enough to be overtaken."""
    with socket.create_connection(ADDRESS, timeout=120) as connection:
        replies = connection.makefile()
        connection.sendall(f"AUTH {TOKEN}\n".encode())
        assert replies.readline() == "OK\n"
        connection.sendall(f"REPORT {session}\n".encode())
        time.sleep(0.1)
        assert game.Client(ADDRESS, key).send(game.WITHDRAW) == "saved"
        if select.select([connection], [], [], 0)[0]:
            print("the report came before the withdrawal was confirmed")
            return
        report = [replies.readline() for _ in range(3)]
        assert report[0] == "OK 2\n" and "withdrew consent" in report[2], report


def check_files_are_private():
    """This machine's other users aren't support agents."""
    paths = [
        os.path.join(folder, name) for folder, _, names in os.walk("data") for name in [""] + names
    ]
    assert len(paths) > 1, "nothing was saved"
    assert not [path for path in paths if os.stat(path).st_mode & 0o077], "others can read the data"


def main():
    server = start_server()
    try:
        with ThreadPoolExecutor() as pool:
            sessions = dict(zip(game.TROUBLES, pool.map(play_demo, game.TROUBLES)))
        server.kill()
        server.wait()
        server = start_server()
        check_demos(sessions)
        check_readme_example(sessions["hitches"])
        check_demos_with_targets()
        check_full_session()
        check_full_session_with_target()
        check_full_session_of_bursts()
        check_full_session_with_early_markers()
        check_full_session_with_timers_and_menus()
        server.terminate()
        assert server.wait(20) == 0, "the server didn't stop cleanly"
        check_files_are_private()
    finally:
        server.kill()


if __name__ == "__main__":
    main()
