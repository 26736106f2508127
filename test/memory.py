#!/usr/bin/env python3
"""Runs the built server with little memory."""
import sys
import time

sys.dont_write_bytecode = True
from client import Goodbye, join, new_host
from support import costliest_screen, goodbye_for, running_server

HOLD = 5


def fill_with_hosts_who_are_away():
    for count in range(100):
        try:
            host = new_host()
        except Goodbye as goodbye:
            assert goodbye.reason == b"server_full" and count >= 30, (goodbye, count)
            return
        host.ask_for_token()
        host.close()
    raise AssertionError("no host was turned away")


def fill_with_invitations(host):
    """The host needs a token, so that each one is kept."""
    for _ in range(1_000_000):
        host.send(b"i", b"")
        letter, body = host.next_frame()
        if letter != b"W":
            break
        host.invitation = body[1:]
    assert (letter, body) == (b"N", b"server_full")


def a_session_outlasts_a_full_memory():
    ana = new_host(20, 3)
    bea = join(ana)
    bea.follow()
    fill_with_hosts_who_are_away()

    # An `i` needs much less than a host does, so it still works.
    ana.send(b"i", b"")
    assert ana.next(b"W")[1:] == bea.next(b"W")[1:] != ana.invitation
    ana.write("x")
    bea.follow()
    assert bea.rows[0][0][0] == "x"

    time.sleep(HOLD + 1)
    new_host()
    ana.send(b"i", b"")
    assert ana.next(b"W")[1:] == bea.next(b"W")[1:]


def the_largest_host_goes_on_once_even_an_i_is_refused():
    ana = new_host()
    ana.ask_for_token()
    fill_with_hosts_who_are_away()
    fill_with_invitations(ana)

    bea = join(ana)
    output, rows = costliest_screen(1)
    ana.write(costliest_screen(2)[0] + "\x1b[?1049h" + output)
    bea.follow_until(rows)
    assert ana.resumed(0).invitation == ana.invitation


def the_memory_of_kept_invitations_comes_back_once_their_session_ends():
    ana = new_host(20, 3)
    ana.ask_for_token()
    fill_with_invitations(ana)
    assert goodbye_for(new_host, 20, 3) == b"server_full"
    ana.send(b"q", b"")
    time.sleep(3)
    assert goodbye_for(new_host, 20, 3) is None


if __name__ == "__main__":
    with running_server("--hold", str(HOLD), STET_MEMORY="256M"):
        a_session_outlasts_a_full_memory()
    with running_server(STET_MEMORY="256M"):
        the_largest_host_goes_on_once_even_an_i_is_refused()
    with running_server(STET_MEMORY="64M"):
        the_memory_of_kept_invitations_comes_back_once_their_session_ends()
