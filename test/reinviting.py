#!/usr/bin/env python3
"""Replaces invitations on the built server very many times."""
import sys

sys.dont_write_bytecode = True
from client import MAX_MEMBERS, join, new_host
from support import costliest_screen, goodbye_for, running_server

FLOOD, KEPT = 200_000, 500_000


def nobody_loses_their_seat_to_a_flood_of_invitations():
    host = new_host()
    output, rows = costliest_screen(5)
    host.write(output)
    count = host.ask_for_token()
    viewers = [join(host) for _ in range(MAX_MEMBERS - 1)]
    for viewer in viewers:
        viewer.ask_for_token()
    viewers[0].close()

    host.socket.sendall(b"i\0" * FLOOD)
    assert host.ask_for_token() == count and goodbye_for(join, host) == b"no_such_session"

    # No client has taken note of a later `W`, so each resumes with the first invitation.
    first, host = host.invitation, host.resumed(0)
    assert host.invitation != first
    while viewers[1].next(b"W") != b"\2" + host.invitation:
        pass
    viewers = [viewer.resumed(0) for viewer in viewers]
    assert all(viewer.invitation == host.invitation for viewer in viewers)
    viewers[0].follow_until(rows)


def a_session_with_many_kept_invitations_ends_cleanly():
    """Forgetting this many in one change is more than a connection's memory allows."""
    host = new_host()
    host.ask_for_token()
    for _ in range(KEPT):
        host.send(b"i", b"")
        host.next(b"W")
    host = host.resumed(0)
    host.send(b"q", b"")
    assert host.next(b"B") == b"left"
    assert goodbye_for(join, host) == b"no_such_session"


if __name__ == "__main__":
    with running_server():
        nobody_loses_their_seat_to_a_flood_of_invitations()
        a_session_with_many_kept_invitations_ends_cleanly()
