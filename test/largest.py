#!/usr/bin/env python3
"""Runs the built server with the largest screen, frames and session, over real sockets.

The client is written from PROTOCOL.md.
"""
import contextlib
import io
import os
import socket
import subprocess
import threading
import time

PORT = int(os.environ["PORT"])
WIDTH, HEIGHT, MAX_BODY, MAX_MEMBERS = 500, 200, 65536, 64
DEFAULT_STYLE = (0, (), ())
BLANK = (" ", DEFAULT_STYLE)


def varint(n):
    return bytes([n]) if n < 128 else bytes([n & 127 | 128]) + varint(n >> 7)


def read_varint(stream):
    byte = stream.read(1)[0]
    return byte if byte < 128 else byte - 128 + (read_varint(stream) << 7)


def read_char(stream):
    first = stream.read(1)
    return (first + stream.read(sum(first[0] >= lead for lead in (0xC0, 0xE0, 0xF0)))).decode()


def read_color(stream):
    return tuple(stream.read([0, 1, 3][stream.read(1)[0]]))


def applied(old_rows, repaint):
    def start_row(row):
        return ((old_rows[row] if row < len(old_rows) else []) + [BLANK] * width)[:width]

    width, height, *_cursor = (read_varint(repaint) for _ in range(5))
    rows = [start_row(row) for row in range(height)]
    for _ in range(read_varint(repaint)):
        source, to, count = (read_varint(repaint) for _ in range(3))
        rows[to:to + count] = [start_row(source + i) for i in range(count)]

    style, end = DEFAULT_STYLE, len(repaint.getvalue())
    while repaint.tell() < end:
        row, column = read_varint(repaint), read_varint(repaint)
        while header := read_varint(repaint):
            if header & 1:
                style = (repaint.read(1)[0], read_color(repaint), read_color(repaint))
            size = header >> 2
            chars = read_char(repaint) * size if header & 2 else [read_char(repaint) for _ in range(size)]
            rows[row][column:column + size] = [(char, style) for char in chars]
            column += size
    return rows


class Client:
    def __init__(self, letter, body, is_slow=False):
        self.socket = socket.socket()
        if is_slow:  # What it hasn't read yet stays with the server, as it does on a slow link.
            self.socket.setsockopt(socket.SOL_SOCKET, socket.SO_RCVBUF, 2048)
        self.socket.settimeout(60)
        self.socket.connect(("127.0.0.1", PORT))
        self.socket.setsockopt(socket.IPPROTO_TCP, socket.TCP_NODELAY, 1)
        self.stream = self.socket.makefile("rb")
        self.rows = []
        self.send(letter, body)
        self.member, self.invitation = (welcome := self.next(b"W"))[0], welcome[1:]

    def hold(self):
        """Sends `a`, and returns the count."""
        self.send(b"a", b"")
        return self.read_count()

    def read_count(self):
        answer = io.BytesIO(self.next(b"A"))
        count, self.token = read_varint(answer), answer.read()
        return count

    def resumed(self, number):
        """Returns a new connection for this member, and leaves this one as it is."""
        start = time.monotonic()
        client = Client(b"r", self.invitation + self.token + varint(number))
        client.count, client.rows = client.read_count(), self.rows
        assert time.monotonic() - start < 1
        assert (client.member, client.token) == (self.member, self.token)
        return client

    def close(self):
        self.stream.close()
        self.socket.close()

    def read_keys(self, size):
        received = bytearray()
        while len(received) < size:
            received += self.next(b"K")
        return received

    def send(self, letter, body):
        self.socket.sendall(letter + varint(len(body)) + body)

    def next_frame(self):
        return self.stream.read(1), self.stream.read(read_varint(self.stream))

    def next(self, wanted):
        """Returns the body of the next frame with that letter."""
        while True:
            letter, body = self.next_frame()
            if letter == wanted:
                return body
            assert letter not in (b"B", b"N"), body

    def write(self, text):
        output = text.encode()
        for at in range(0, len(output), MAX_BODY):
            self.send(b"o", output[at:at + MAX_BODY])

    def follow(self):
        """Applies and confirms one repaint, and returns its size."""
        repaint = io.BytesIO(self.next(b"R"))
        number = read_varint(repaint)
        self.rows = applied(self.rows, repaint)
        self.send(b"c", varint(number))
        return repaint.tell()

    def follow_until(self, rows):
        while self.rows != rows:
            self.follow()


def new_host(width=WIDTH):
    return Client(b"h", varint(width) + varint(HEIGHT) + b"host")


def join(host, is_slow=False):
    return Client(b"j", host.invitation + b"v" * 64, is_slow)


def costliest_screen(seed):
    """Returns output that gives each cell a four-byte character and its own colors, and its rows."""
    rows = [
        [(chr(0x1D400 + (x + seed) % 26), (0, (x % 256, y, seed), (seed, x % 7, y))) for x in range(WIDTH)]
        for y in range(HEIGHT)
    ]
    cell = "\x1b[38;2;{};{};{};48;2;{};{};{}m{}"
    return "\x1b[H" + "".join(cell.format(*s[1], *s[2], c) for row in rows for c, s in row), rows


def stuck_viewers_hold_up_nobody():
    host = new_host()
    viewer = join(host)
    output, rows = costliest_screen(1)
    host.write(output)
    viewer.follow_until(rows)

    # Each of these is sent a repaint of over a megabyte, and reads none of it. Each gets a
    # different screen, so together they hold more memory than the host's connection may use.
    stuck = []
    for i in range(MAX_MEMBERS - 2):
        host.write(f"\x1b[H{i}")
        host.send(b"k", b"\0sync")
        host.next(b"K")
        stuck.append(join(host))

    output, rows = costliest_screen(2)
    host.write(output)
    viewer.follow_until(rows)

    host.write("\x1b[m\r\n")
    rows = rows[1:] + [[BLANK] * WIDTH]
    assert viewer.follow() < 30 and viewer.rows == rows

    stuck[0].follow_until(rows)


def costly_output_holds_up_no_other_session(output, width=WIDTH):
    """Returns how long another host waited for an echo, on average."""
    busy, quiet = new_host(width), new_host()
    busy.write(output)
    busy.send(b"k", b"\0done")
    finished = threading.Thread(target=busy.next, args=[b"K"])
    finished.start()
    time.sleep(0.05)
    echoes, start = 0, time.monotonic()
    while finished.is_alive():
        # This lets the server go back to the output, which it then draws for a millisecond or more.
        # Otherwise, on a busy machine, hundreds of echoes in a row can skip the wait.
        time.sleep(0.0005)
        quiet.send(b"k", b"\0x")
        assert quiet.next(b"K") == b"x"
        echoes += 1
    assert echoes >= 10, echoes
    return (time.monotonic() - start) / echoes


def repeats_hold_up_others_about_as_little_as_clearing():
    clearing = costly_output_holds_up_no_other_session("\x1bc" * (MAX_BODY // 2))  # 100,000 cells each
    for width, mode, char in [(WIDTH, "l", "a"), (WIDTH, "h", "a"), (WIDTH, "h", "日"), (2, "l", "日")]:
        flood = f"\x1b[4{mode}" + f"{char}\x1b[65535b" * (MAX_BODY // 9)
        wait = costly_output_holds_up_no_other_session(flood, width)
        assert wait < 8 * clearing, (width, mode, char, wait, clearing)


def start_pairing(has_tokens):
    """Returns a host, and a viewer who has the keyboard for turn 1."""
    host = new_host()
    typist = join(host)
    if has_tokens:
        host.hold()
        typist.hold()
    host.send(b"g", varint(typist.member))
    while typist.next(b"T") != bytes([typist.member, 1]):
        pass
    return host, typist


def a_large_paste_arrives_whole(is_typist_leaving, has_tokens=False):
    host, typist = start_pairing(has_tokens)
    parts = [bytes([i]) * (MAX_BODY - 1) for i in range(256)]

    def paste():
        for part in parts:
            typist.send(b"k", b"\1" + part)
        if is_typist_leaving:
            if has_tokens:
                typist.send(b"q", b"")
            typist.socket.shutdown(socket.SHUT_WR)

    threading.Thread(target=paste, daemon=True).start()
    time.sleep(0.5)  # The host falls behind.
    pasted = b"".join(parts)
    assert host.read_keys(len(pasted)) == pasted


def output_just_before_the_host_leaves_is_shown():
    host = new_host()
    viewer = join(host)
    output, rows = costliest_screen(3)
    host.write(output)
    host.socket.shutdown(socket.SHUT_WR)
    viewer.follow_until(rows)
    assert viewer.next(b"B") == b"host_left"


def a_slow_viewer_gets_the_last_screen_whatever_they_send():
    requests = [(b"p", b"\0"), (b"p", b""), (b"k", b"\0x"), (b"g", b"\0"), (b"c", b"\2"), (b"z", b"")]
    host = new_host()
    viewers = [join(host, is_slow=True) for _ in requests]
    for viewer in viewers:
        viewer.follow()

    line = "ab" * (WIDTH // 2)
    rows = [[(char, DEFAULT_STYLE) for char in line]] * 40 + [[BLANK] * WIDTH] * (HEIGHT - 40)
    host.write(line * 40)
    host.socket.shutdown(socket.SHUT_WR)
    time.sleep(4)
    for viewer, request in zip(viewers, requests):
        viewer.send(*request)
        viewer.follow_until(rows)
        assert viewer.next(b"B") == b"host_left"


@contextlib.contextmanager
def running_server(*options, **settings):
    command = [os.environ["PROGRAM"], "--listen", f"127.0.0.1:{PORT}", *options]
    server = subprocess.Popen(command, stdout=subprocess.PIPE, env=os.environ | settings)
    try:
        assert server.stdout.readline().startswith(b"listening on")
        yield
        server.terminate()
        assert server.wait(10) == 0
    finally:
        server.kill()


def main():
    with running_server():
        stuck_viewers_hold_up_nobody()
        repeats_hold_up_others_about_as_little_as_clearing()
        a_large_paste_arrives_whole(is_typist_leaving=False)
        a_large_paste_arrives_whole(is_typist_leaving=True)
        output_just_before_the_host_leaves_is_shown()
        a_slow_viewer_gets_the_last_screen_whatever_they_send()


if __name__ == "__main__":
    main()
