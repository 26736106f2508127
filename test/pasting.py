#!/usr/bin/env python3
"""Pastes megabytes to hosts of the built server who aren't reading, with largest.py's client."""
import sys
import threading
import time

sys.dont_write_bytecode = True
from largest import Client, join, running_server
from reinviting import is_refused


def start_pasting(frame_count, size=(20, 3), has_token=False):
    """Returns Ana, Bea and Cid, and the parts that Bea has begun to paste for turn 1."""
    ana = Client(b"h", bytes(size) + b"ana")
    if has_token:
        ana.hold()
    bea, cid = join(ana), join(ana)
    bea.follow()
    cid.follow()
    ana.send(b"g", b"\1")
    for member in (ana, bea, cid):
        while member.next(b"T") != b"\1\1":
            pass

    parts = [b"".join(b"%059d\n" % (1000 * i + line) for line in range(1000)) for i in range(frame_count)]
    bea.pasting = threading.Thread(target=lambda: [bea.send(b"k", b"\1" + part) for part in parts], daemon=True)
    bea.pasting.start()
    return ana, bea, cid, parts


def a_host_with_blocking_writes_gets_a_whole_paste(has_token):
    ana, bea, _, parts = start_pasting(100, (80, 24), has_token)
    ana.socket.settimeout(20)
    pasted, received = b"".join(parts), bytearray()
    while len(received) < len(pasted):
        keys = ana.next(b"K")
        received += keys
        for _ in range(10):
            ana.send(b"o", keys)
    assert received == pasted
    assert bea.hold() == len(parts)  # This also finds any refusal or goodbye.
    ana.hold()


def a_host_who_isnt_reading_stops_a_paste():
    ana, bea, cid, parts = start_pasting(200)
    time.sleep(3)
    assert bea.pasting.is_alive()
    ana.write("stop")
    ana.send(b"g", b"\0")
    ana.send(b"i", b"")

    start = time.monotonic()
    cid.socket.settimeout(1)
    news = dict(cid.next_frame() for _ in range(3))
    assert time.monotonic() - start < 1
    assert b"stop" in news[b"R"] and news[b"T"] == b"\0\2" and news[b"W"][1:] != ana.invitation
    assert is_refused(ana)

    frames = []
    while (frame := ana.next_frame()) != (b"T", b"\0\2"):
        frames.append(frame)
    assert [frame for frame in frames if frame[0] != b"K"] == [(b"W", b"\0" + news[b"W"][1:])]
    received = b"".join(body for letter, body in frames if letter == b"K")
    accepted = len(received) // len(parts[0])
    assert 0 < accepted < len(parts) and received == b"".join(parts[:accepted])

    for _ in parts[accepted:]:
        assert bea.next(b"N") == b"not_your_turn"
    assert bea.hold() == len(parts)
    ana.send(b"a", b"")
    assert ana.next_frame()[0] == b"A"


if __name__ == "__main__":
    with running_server():
        a_host_with_blocking_writes_gets_a_whole_paste(has_token=False)
        a_host_with_blocking_writes_gets_a_whole_paste(has_token=True)
        a_host_who_isnt_reading_stops_a_paste()
