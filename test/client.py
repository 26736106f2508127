"""The scripts' client. It's written from PROTOCOL.md."""
import io
import os
import socket
import time

PORT = int(os.environ["PORT"])
WIDTH, HEIGHT, MAX_BODY, MAX_MEMBERS = 500, 200, 65536, 64
DEFAULT_STYLE = (0, (), ())
BLANK = (" ", DEFAULT_STYLE)


def varint(n):
    return bytes([n]) if n < 128 else bytes([n & 127 | 128]) + varint(n >> 7)


def read_varint(stream):
    byte = stream.read(1)[0]
    return byte if byte < 128 else byte - 128 + (read_varint(stream) << 7)


def read_char(stream):
    first = stream.read(1)
    return (first + stream.read(sum(first[0] >= lead for lead in (0xC0, 0xE0, 0xF0)))).decode()


def read_color(stream):
    return tuple(stream.read([0, 1, 3][stream.read(1)[0]]))


def applied(old_rows, repaint):
    def start_row(row):
        return ((old_rows[row] if row < len(old_rows) else []) + [BLANK] * width)[:width]

    width, height, *_cursor = (read_varint(repaint) for _ in range(5))
    rows = [start_row(row) for row in range(height)]
    for _ in range(read_varint(repaint)):
        source, to, count = (read_varint(repaint) for _ in range(3))
        rows[to:to + count] = [start_row(source + i) for i in range(count)]

    style, end = DEFAULT_STYLE, len(repaint.getvalue())
    while repaint.tell() < end:
        row, column = read_varint(repaint), read_varint(repaint)
        while header := read_varint(repaint):
            if header & 1:
                style = (repaint.read(1)[0], read_color(repaint), read_color(repaint))
            size = header >> 2
            chars = read_char(repaint) * size if header & 2 else [read_char(repaint) for _ in range(size)]
            rows[row][column:column + size] = [(char, style) for char in chars]
            column += size
    return rows


class Goodbye(Exception):
    """The server sent a `B` in place of the frame that was expected."""

    def __init__(self, reason):
        super().__init__(reason)
        self.reason = reason


class Client:
    def __init__(self, letter, body, buffer_size=None):
        self.socket = socket.socket()
        if buffer_size:  # What it hasn't read yet stays with the server, as it does on a slow link.
            self.socket.setsockopt(socket.SOL_SOCKET, socket.SO_RCVBUF, buffer_size)
            self.socket.setsockopt(socket.SOL_SOCKET, socket.SO_SNDBUF, buffer_size)
        self.socket.settimeout(60)
        self.socket.connect(("127.0.0.1", PORT))
        self.socket.setsockopt(socket.IPPROTO_TCP, socket.TCP_NODELAY, 1)
        self.stream = self.socket.makefile("rb")
        self.rows = []
        self.send(letter, body)
        self.member, self.invitation = (welcome := self.next(b"W"))[0], welcome[1:]

    def ask_for_token(self):
        """Sends `a`, and returns the count."""
        self.send(b"a", b"")
        return self.read_count()

    def read_count(self):
        answer = io.BytesIO(self.next(b"A"))
        count, self.token = read_varint(answer), answer.read()
        return count

    def resumed(self, number):
        """Returns a new connection for this member, and leaves this one as it is."""
        start = time.monotonic()
        client = Client(b"r", self.invitation + self.token + varint(number))
        client.count, client.rows = client.read_count(), self.rows
        assert time.monotonic() - start < 1
        assert (client.member, client.token) == (self.member, self.token)
        return client

    def close(self):
        self.stream.close()
        self.socket.close()

    def read_keys(self, size):
        received = bytearray()
        while len(received) < size:
            received += self.next(b"K")
        return received

    def send(self, letter, body):
        self.socket.sendall(letter + varint(len(body)) + body)

    def next_frame(self):
        return self.stream.read(1), self.stream.read(read_varint(self.stream))

    def next(self, wanted):
        """Returns the body of the next frame with that letter."""
        while True:
            letter, body = self.next_frame()
            if letter == wanted:
                return body
            if letter == b"B":
                raise Goodbye(body)
            assert letter != b"N", body

    def write(self, text):
        output = text.encode()
        for at in range(0, len(output), MAX_BODY):
            self.send(b"o", output[at:at + MAX_BODY])

    def follow(self):
        """Applies and confirms one repaint, and returns its size."""
        repaint = io.BytesIO(self.next(b"R"))
        number = read_varint(repaint)
        self.rows = applied(self.rows, repaint)
        self.send(b"c", varint(number))
        return repaint.tell()

    def follow_until(self, rows):
        while self.rows != rows:
            self.follow()


def new_host(width=WIDTH, height=HEIGHT):
    return Client(b"h", varint(width) + varint(height) + b"host")


def join(host, buffer_size=None):
    return Client(b"j", host.invitation + b"v" * 64, buffer_size)
