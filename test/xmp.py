#!/usr/bin/env python3
"""Runs the built program, $PROGRAM, with --xmp among 3,000 unrated 10 MB pictures."""
import os
import subprocess
import sys
import threading
import time
from pathlib import Path

project = Path(__file__).resolve().parent.parent
sys.dont_write_bytecode = True
sys.path.insert(0, str(project / "demo"))
from desk import Desk, make_server

UNRATED, REJECTED, PICTURE_BYTES, SECONDS_ALLOWED = 3000, 500, 10_000_000, 5

folder = Path("match")
sample = (project / "test/pictures/baseline.jpg").read_bytes()
feed = []


def packet(stars, caption=""):
    return f"""<x:xmpmeta xmlns:x="adobe:ns:meta/">
        <rdf:RDF xmlns:rdf="http://www.w3.org/1999/02/22-rdf-syntax-ns#">
        <rdf:Description xmlns:xmp="http://ns.adobe.com/xap/1.0/" xmp:Rating="{stars:2}"
            xmlns:dc="http://purl.org/dc/elements/1.1/">
        <dc:description><rdf:Alt><rdf:li xml:lang="x-default">{caption}</rdf:li></rdf:Alt>
        </dc:description></rdf:Description></rdf:RDF></x:xmpmeta>""".encode().ljust(2500)


def picture(second, xmp):
    taken = f"{15 + second // 3600}:{second // 60 % 60:02}:{second % 60:02}".encode()
    body = b"http://ns.adobe.com/xap/1.0/\0" + xmp
    block = b"\xff\xe1" + (len(body) + 2).to_bytes(2, "big") + body
    return sample[:2] + block + sample[2:].replace(b"15:04:10", taken)


def editors_see(line, began):
    while line not in feed:
        assert time.monotonic() - began < SECONDS_ALLOWED, (line, feed)
        time.sleep(0.01)
    print(f"{time.monotonic() - began:.2f} s: {line}")


# The large files are sparse, so they take no room.
folder.mkdir()
for number in range(UNRATED + REJECTED):
    with open(folder / f"IMG_{number}.JPG", "wb") as file:
        file.write(picture(number, packet(0 if number < UNRATED else -1)))
        file.truncate(PICTURE_BYTES)
    if number % 2 == 0 and number < UNRATED:
        (folder / f"IMG_{number}.xmp").write_bytes(packet(0))

server = make_server(Desk(feed.append), int(os.environ["PORT"]))
threading.Thread(target=server.serve_forever, daemon=True).start()

(folder / "first.jpg").write_bytes(picture(7000, packet(5, "one")))
began = time.monotonic()
run = subprocess.Popen(
    [os.environ["PROGRAM"], "send", "match", "--xmp"],
    env={**os.environ, "DESK_URL": os.environ["URL"]},
    stdout=subprocess.DEVNULL, stderr=subprocess.PIPE,
)
try:
    editors_see("first.jpg in play 1: one", began)
    editors_see("first.jpg full size", time.monotonic())

    (folder / "second.jpg").write_bytes(picture(8000, packet(0)))
    (folder / "second.xmp").write_bytes(packet(4, "two"))
    editors_see("second.jpg in play 2: two", time.monotonic())
    editors_see("second.jpg full size", time.monotonic())

    # A browser may retag a file in place, and keep its size and its time.
    was = (folder / "first.jpg").stat()
    with open(folder / "first.jpg", "r+b") as file:
        file.write(picture(7000, packet(-1, "one")))
    os.utime(folder / "first.jpg", ns=(was.st_atime_ns, was.st_mtime_ns))
    editors_see("first.jpg notice 1: withdrawn", time.monotonic())
finally:
    run.kill()

assert run.communicate()[1] == b"" and len(feed) == 5, feed
