#!/usr/bin/env python3
"""Runs the built server with the largest screen, frames and session, over real sockets."""
import socket
import sys
import threading
import time

sys.dont_write_bytecode = True
from client import BLANK, DEFAULT_STYLE, HEIGHT, MAX_BODY, MAX_MEMBERS, WIDTH, join, new_host
from support import costliest_screen, running_server


def stuck_viewers_hold_up_nobody():
    host = new_host()
    viewer = join(host)
    output, rows = costliest_screen(1)
    host.write(output)
    viewer.follow_until(rows)

    # Each of these is sent a repaint of over a megabyte, and reads none of it. Each gets a
    # different screen, so together they hold more memory than the host's connection may use.
    stuck = []
    for i in range(MAX_MEMBERS - 2):
        host.write(f"\x1b[H{i}")
        host.send(b"k", b"\0sync")
        host.next(b"K")
        stuck.append(join(host))

    output, rows = costliest_screen(2)
    host.write(output)
    viewer.follow_until(rows)

    host.write("\x1b[m\r\n")
    rows = rows[1:] + [[BLANK] * WIDTH]
    assert viewer.follow() < 30 and viewer.rows == rows

    stuck[0].follow_until(rows)


def costly_output_holds_up_no_other_session(output, width=WIDTH):
    """Returns how long another host waited for an echo, on average."""
    busy, quiet = new_host(width), new_host()
    busy.write(output)
    busy.send(b"k", b"\0done")
    finished = threading.Thread(target=busy.next, args=[b"K"])
    finished.start()
    time.sleep(0.05)
    echoes, start = 0, time.monotonic()
    while finished.is_alive():
        # This lets the server go back to the output, which it then draws for a millisecond or more.
        # Otherwise, on a busy machine, hundreds of echoes in a row can skip the wait.
        time.sleep(0.0005)
        quiet.send(b"k", b"\0x")
        assert quiet.next(b"K") == b"x"
        echoes += 1
    assert echoes >= 10, echoes
    return (time.monotonic() - start) / echoes


def repeats_hold_up_others_about_as_little_as_clearing():
    clearing = costly_output_holds_up_no_other_session("\x1bc" * (MAX_BODY // 2))  # 100,000 cells each
    for width, mode, char in [(WIDTH, "l", "a"), (WIDTH, "h", "a"), (WIDTH, "h", "日"), (2, "l", "日")]:
        flood = f"\x1b[4{mode}" + f"{char}\x1b[65535b" * (MAX_BODY // 9)
        wait = costly_output_holds_up_no_other_session(flood, width)
        assert wait < 8 * clearing, (width, mode, char, wait, clearing)


def output_just_before_the_host_leaves_is_shown():
    host = new_host()
    viewer = join(host)
    output, rows = costliest_screen(3)
    host.write(output)
    host.socket.shutdown(socket.SHUT_WR)
    viewer.follow_until(rows)
    assert viewer.next(b"B") == b"host_left"


def a_slow_viewer_gets_the_last_screen_whatever_they_send():
    requests = [(b"p", b"\0"), (b"p", b""), (b"k", b"\0x"), (b"g", b"\0"), (b"c", b"\2"), (b"z", b"")]
    host = new_host()
    viewers = [join(host, buffer_size=2048) for _ in requests]
    for viewer in viewers:
        viewer.follow()

    line = "ab" * (WIDTH // 2)
    rows = [[(char, DEFAULT_STYLE) for char in line]] * 40 + [[BLANK] * WIDTH] * (HEIGHT - 40)
    host.write(line * 40)
    host.socket.shutdown(socket.SHUT_WR)
    time.sleep(4)
    for viewer, request in zip(viewers, requests):
        viewer.send(*request)
        viewer.follow_until(rows)
        assert viewer.next(b"B") == b"host_left"


if __name__ == "__main__":
    with running_server():
        stuck_viewers_hold_up_nobody()
        repeats_hold_up_others_about_as_little_as_clearing()
        output_just_before_the_host_leaves_is_shown()
        a_slow_viewer_gets_the_last_screen_whatever_they_send()
