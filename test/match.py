#!/usr/bin/env python3
"""Runs the built program, $PROGRAM, through a large match against demo/desk.py."""
import os
import subprocess
import sys
import threading
from pathlib import Path

project = Path(__file__).resolve().parent.parent
sys.dont_write_bytecode = True
sys.path.insert(0, str(project / "demo"))
from desk import Desk, make_server

PLAYS, FRAMES_PER_PLAY, PICKS_PER_PLAY = 100, 30, 3
LARGE_FILE_BYTES = 30 << 20


class LossyDesk(Desk):
    """Carries out every call, but loses the answer to the first of each kind of write."""

    def __init__(self, show):
        super().__init__(show)
        self.kinds_lost = set()

    def answer(self, method, url, body):
        answer = super().answer(method, url, body)
        parts = url.split("/")
        kind = (parts[1], *parts[3:4])
        if method == "PUT" and kind not in self.kinds_lost:
            self.kinds_lost.add(kind)
            raise ConnectionError()
        return answer


def run(*arguments):
    done = subprocess.run(
        [os.environ["PROGRAM"], *arguments],
        env={**os.environ, "DESK_URL": os.environ["URL"]},
        capture_output=True, text=True, timeout=300,
    )
    assert done.returncode == 0, done
    return done.stdout


def name(play, frame):
    return f"IMG_{play}_{frame}.JPG"


folder = Path("match")
folder.mkdir()
(folder / "roster.csv").write_text("side,number,name,team\nh,9,Ada,Rovers\n")
sample = (project / "test/pictures/baseline.jpg").read_bytes()
for play in range(PLAYS):
    for frame in range(FRAMES_PER_PLAY):
        taken = f"{15 + play // 60}:{play % 60:02}:{frame:02}".encode()
        trailer = os.urandom(LARGE_FILE_BYTES if (play, frame) == (0, 0) else 20_000)
        (folder / name(play, frame)).write_bytes(sample.replace(b"15:04:10", taken) + trailer)

# In each play, frame 0 has 5 stars, frame 1 has 4, and so on.
picks = [(play, frame) for frame in range(PICKS_PER_PLAY) for play in range(PLAYS)]
ratings = "".join(f"{name(play, frame)} {5 - frame} #9 runs\n" for play, frame in picks)
(folder / "ratings.txt").write_text(ratings)

feed = []
desk = LossyDesk(feed.append)
server = make_server(desk, int(os.environ["PORT"]))
threading.Thread(target=server.serve_forever, daemon=True).start()

run("send", "match", "--once")
previews = [f"{name(play, frame)} in play {play + 1}: Ada (Rovers #9) runs" for play, frame in picks]
assert feed == previews + [f"{name(*pick)} full size" for pick in picks], feed
for key, picture in desk.pictures.items():
    assert desk.uploads[key] == (folder / picture["file"]).read_bytes()
assert not any((folder / ".sideline/outbox").iterdir())

feed.clear()
(folder / "ratings.txt").write_text(f"{ratings}{name(1, 0)} 5 Offside\n{name(2, 0)} withdraw\n")
run("send", "match", "--once")
assert feed == [f"{name(2, 0)} notice 1: withdrawn", f"{name(1, 0)} notice 1: Offside"], feed
assert len(desk.kinds_lost) == 4

status = run("status", "match")
assert status.count("full size") == len(picks) - 1, status
assert f"Editors have a picture of {PLAYS} of {PLAYS} plays." in status, status
