#!/usr/bin/env python3
"""Pastes megabytes to hosts of the built server who are behind, or aren't reading."""
import socket
import sys
import threading
import time

sys.dont_write_bytecode = True
from client import MAX_BODY, join, new_host
from support import goodbye_for, running_server, start_typing


def numbered_parts(count):
    """Returns that many parts of 60,000 bytes, in which no line is like another."""
    return [b"".join(b"%059d\n" % (1000 * i + line) for line in range(1000)) for i in range(count)]


def paste(typist, parts):
    for part in parts:
        typist.send(b"k", b"\1" + part)


def in_background(work, *arguments):
    thread = threading.Thread(target=work, args=arguments, daemon=True)
    thread.start()
    return thread


def a_large_paste_arrives_whole(is_typist_leaving, has_tokens=False):
    host = new_host()
    typist = start_typing(host, has_tokens)
    parts = [bytes([i]) * (MAX_BODY - 1) for i in range(256)]

    def paste_and_leave():
        paste(typist, parts)
        if is_typist_leaving:
            if has_tokens:
                typist.send(b"q", b"")
            typist.socket.shutdown(socket.SHUT_WR)

    in_background(paste_and_leave)
    time.sleep(0.5)  # The host falls behind.
    pasted = b"".join(parts)
    assert host.read_keys(len(pasted)) == pasted


def a_host_with_blocking_writes_gets_a_whole_paste(has_token):
    ana = new_host(80, 24)
    if has_token:
        ana.ask_for_token()
    bea, parts = start_typing(ana), numbered_parts(100)
    in_background(paste, bea, parts)
    ana.socket.settimeout(20)
    pasted, received = b"".join(parts), bytearray()
    while len(received) < len(pasted):
        keys = ana.next(b"K")
        received += keys
        for _ in range(10):
            ana.send(b"o", keys)
    assert received == pasted
    assert bea.ask_for_token() == len(parts)  # This also finds any refusal or goodbye.
    ana.ask_for_token()


def a_host_who_isnt_reading_stops_a_paste():
    ana = new_host(20, 3)
    bea, parts = start_typing(ana), numbered_parts(200)
    cid = join(ana)
    cid.follow()
    ana.next(b"M")
    pasting = in_background(paste, bea, parts)
    time.sleep(3)
    assert pasting.is_alive()
    ana.write("stop")
    ana.send(b"g", b"\0")
    ana.send(b"i", b"")

    start = time.monotonic()
    cid.socket.settimeout(1)
    news = dict(cid.next_frame() for _ in range(3))
    assert time.monotonic() - start < 1
    assert b"stop" in news[b"R"] and news[b"T"] == b"\0\2" and news[b"W"][1:] != ana.invitation
    assert goodbye_for(join, ana) == b"no_such_session"

    frames = []
    while (frame := ana.next_frame()) != (b"T", b"\0\2"):
        frames.append(frame)
    assert [frame for frame in frames if frame[0] != b"K"] == [(b"W", b"\0" + news[b"W"][1:])]
    received = b"".join(body for letter, body in frames if letter == b"K")
    accepted = len(received) // len(parts[0])
    assert 0 < accepted < len(parts) and received == b"".join(parts[:accepted])

    for _ in parts[accepted:]:
        assert bea.next(b"N") == b"not_your_turn"
    assert bea.ask_for_token() == len(parts)
    ana.send(b"a", b"")
    assert ana.next_frame()[0] == b"A"


def a_viewer_who_isnt_reading_finishes_writing_a_paste():
    ana = new_host()
    ana.write("\x1b[31ma\x1b[32mb" * 50_000)
    ana.ask_for_token()  # By the time that this is answered, the screen has been drawn.
    bea, parts = join(ana, buffer_size=4096), numbered_parts(4)
    ana.send(b"g", b"\1")
    while ana.next(b"T") != b"\1\1":
        pass

    bea.socket.settimeout(20)
    paste(bea, parts)
    bea.follow()
    assert ana.read_keys(240_000) == b"".join(parts)


if __name__ == "__main__":
    with running_server():
        a_large_paste_arrives_whole(is_typist_leaving=False)
        a_large_paste_arrives_whole(is_typist_leaving=True)
        a_large_paste_arrives_whole(is_typist_leaving=True, has_tokens=True)
        a_host_with_blocking_writes_gets_a_whole_paste(has_token=False)
        a_host_with_blocking_writes_gets_a_whole_paste(has_token=True)
        a_host_who_isnt_reading_stops_a_paste()
        a_viewer_who_isnt_reading_finishes_writing_a_paste()
