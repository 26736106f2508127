"""What the scripts share: the built server, and the sessions that they start from."""
import contextlib
import os
import subprocess

from client import HEIGHT, PORT, WIDTH, Goodbye, join, varint


@contextlib.contextmanager
def running_server(*options, **settings):
    command = [os.environ["PROGRAM"], "--listen", f"127.0.0.1:{PORT}", *options]
    server = subprocess.Popen(command, stdout=subprocess.PIPE, env=os.environ | settings)
    try:
        assert server.stdout.readline().startswith(b"listening on")
        yield
        server.terminate()
        assert server.wait(10) == 0
    finally:
        server.kill()


def costliest_screen(seed):
    """Returns output that gives each cell a four-byte character and its own colors, and its rows."""
    rows = [
        [(chr(0x1D400 + (x + seed) % 26), (0, (x % 256, y, seed), (seed, x % 7, y))) for x in range(WIDTH)]
        for y in range(HEIGHT)
    ]
    cell = "\x1b[38;2;{};{};{};48;2;{};{};{}m{}"
    return "\x1b[H" + "".join(cell.format(*s[1], *s[2], c) for row in rows for c, s in row), rows


def start_typing(host, has_tokens=False):
    """Returns a new viewer, who has confirmed repaint 1 and has the keyboard for turn 1."""
    typist = join(host)
    typist.follow()
    if has_tokens:
        host.ask_for_token()
        typist.ask_for_token()
    host.send(b"g", varint(typist.member))
    for member in (host, typist):
        while member.next(b"T") != bytes([typist.member, 1]):
            pass
    return typist


def goodbye_for(connect, *arguments):
    """Returns why the server turns that new connection away, or None if it's let in."""
    try:
        connect(*arguments)
    except Goodbye as goodbye:
        return goodbye.reason
    return None
