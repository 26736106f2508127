#!/usr/bin/env python3
"""Drops and resumes connections to the built server, at the largest sizes."""
import os
import socket
import sys
import time

sys.dont_write_bytecode = True
from client import BLANK, DEFAULT_STYLE, HEIGHT, MAX_BODY, MAX_MEMBERS, WIDTH, join, new_host
from support import costliest_screen, running_server, start_typing

MAX_REWIND = 1048576


def a_held_paste_and_its_q_outlive_the_typists_sending_side():
    host = new_host()
    typist = start_typing(host, has_tokens=True)
    host.close()
    assert typist.next(b"D") == b"\0"
    for part in (b"a", b"b"):
        typist.send(b"k", b"\1" + part * 40_000)
    typist.send(b"q", b"")
    typist.socket.shutdown(socket.SHUT_WR)
    assert typist.next(b"D") == b"\0\1"
    host = host.resumed(0)
    assert host.read_keys(80_000) == b"a" * 40_000 + b"b" * 40_000
    assert typist.next(b"B") == b"left"


def a_stuck_host_resumes_from_as_far_back_as_they_can():
    host = new_host()
    typist = start_typing(host, has_tokens=True)
    pasted = os.urandom(MAX_REWIND)
    for at in range(0, len(pasted), MAX_BODY - 1):
        typist.send(b"k", b"\1" + pasted[at:at + MAX_BODY - 1])
    time.sleep(0.5)
    stuck = [host]

    # Those small numbers are a line's end and a space, which mustn't make `r` look like HTTP.
    for received in (0, 10, 13, 32, MAX_REWIND - 1):
        stuck.append(host.resumed(received))
        assert stuck[-1].read_keys(len(pasted) - received) == pasted[received:]
    assert host.next(b"B") == b"replaced"


def a_host_resumes_while_their_old_connection_is_drawing():
    host = new_host()
    host.ask_for_token()
    viewer = join(host)

    # The flood is slow to draw, and leaves the screen as it was. A letter drawn twice would show.
    flood = b"\x1b[?1049h" + b"\x1b[2J" * 16_000 + b"\x1b[?1049l"
    frames = [(b"o", b"a"), (b"k", b"\0x"), (b"o", b"b" + flood + b"c"), (b"k", b"\0y"), (b"o", b"d")]
    for request in frames:
        host.send(*request)
    received = host.read_keys(1)
    time.sleep(0.05)
    again = host.resumed(len(received))
    for request in frames[again.count:]:
        again.send(*request)
    assert received + again.read_keys(2 - len(received)) == b"xy" and again.ask_for_token() == len(frames)
    viewer.follow_until([[(char, DEFAULT_STYLE) for char in "abcd".ljust(WIDTH)]] + [[BLANK] * WIDTH] * (HEIGHT - 1))
    assert host.next(b"B") == b"replaced"


def a_full_session_resumes_with_the_largest_screen():
    host = new_host()
    host.ask_for_token()
    output, rows = costliest_screen(4)
    host.write("\x1b[?1049h" + output)
    count = host.ask_for_token()
    viewers = [join(host) for _ in range(MAX_MEMBERS - 1)]
    for viewer in viewers:
        viewer.ask_for_token()
    for viewer in viewers:
        viewer.close()
    while host.next(b"D") != bytes(range(1, MAX_MEMBERS)):
        pass

    host.close()
    host = host.resumed(0)
    assert host.count == count
    viewers = [viewer.resumed(i % 2) for i, viewer in enumerate(viewers)]
    viewers[0].follow_until(rows)
    viewers[1].rows = rows
    host.write("\x1b[m\r\n")
    assert viewers[1].follow() < 30 and viewers[1].rows == rows[1:] + [[BLANK] * WIDTH]

    fresh = viewers[1].resumed(0)
    fresh.rows = []
    fresh.follow()
    assert fresh.rows == viewers[1].rows


if __name__ == "__main__":
    with running_server():
        a_held_paste_and_its_q_outlive_the_typists_sending_side()
        a_stuck_host_resumes_from_as_far_back_as_they_can()
        a_host_resumes_while_their_old_connection_is_drawing()
        a_full_session_resumes_with_the_largest_screen()
