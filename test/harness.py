"""What the scripts share: the built server, and a client for it.

The clients keep their diagrams with code of their own, from the lines that they're sent.
"""
import contextlib
import ctypes
import os
import resource
import secrets
import socket
import struct
import subprocess
import sys
import tempfile

STUDENTS, BOXES, VARIABLES = 500, 200, 100
PORT = int(os.environ["PORT"])
TOKEN = secrets.token_hex(16)
SO_ATTACH_FILTER, SO_DETACH_FILTER = 26, 27
ONE_BOX = ["NEW a 1 0 0", "VAR head a"]
FIVE_BOXES = (
    [f"NEW n{i} {i} 0 0" for i in range(5)] + [f"LINK n{i} next n{i + 1}" for i in range(4)] + ["VAR head n0"]
)


class Goodbye(Exception):
    """The server sent BYE, for this reason."""


class Client:
    def __init__(self, greeting, is_narrow=False, receive_buffer=8192):
        self.socket = socket.socket()
        if is_narrow:  # Like a real network. The loopback would hold megabytes that haven't been read.
            self.socket.setsockopt(socket.IPPROTO_TCP, socket.TCP_MAXSEG, 1000)
            self.socket.setsockopt(socket.SOL_SOCKET, socket.SO_RCVBUF, receive_buffer)
        self.socket.settimeout(60)
        self.socket.connect(("127.0.0.1", PORT))
        self.lines = self.socket.makefile(encoding="utf-8")
        self.boxes, self.variables, self.latest = {}, {}, {}
        self.run([greeting])

    def return_greeting(self):
        return "JOIN {} {}".format(*self.latest["SEAT"])

    def lose_network(self):
        """The connection stays open, and drops every packet."""
        drop_all = ctypes.create_string_buffer(struct.pack("HBBI", 0x06, 0, 0, 0))  # In BPF, `ret #0`.
        self.socket.setsockopt(socket.SOL_SOCKET, SO_ATTACH_FILTER, struct.pack("HP", 1, ctypes.addressof(drop_all)))

    def regain_network(self):
        self.socket.setsockopt(socket.SOL_SOCKET, SO_DETACH_FILTER, 0)

    def stall(self):
        """Asks for more of the largest diagram than a narrow network holds, and reads only its first line."""
        self.send(["SHOW"] * 8)
        self.read()

    def close(self):
        self.lines.close()
        self.socket.close()

    def send(self, commands):
        self.socket.sendall("".join(f"{command}\n" for command in commands).encode())

    def wait_for(self, wanted):
        while self.read() != wanted:
            pass

    def run(self, commands):
        self.send(commands)
        for _ in commands:
            self.wait_for("OK")

    def read(self):
        word, *rest = self.lines.readline().split()
        if word == "BYE":
            raise Goodbye(*rest)
        assert word != "ERR", rest
        self.latest[word] = rest
        rest = [None if part == "null" else part for part in rest]
        if word == "CLEAR":
            self.boxes, self.variables = {}, {}
        elif word == "NEW":
            assert rest[0] not in self.boxes
            self.boxes[rest[0]] = {"value": rest[1], "place": rest[2:], "next": None, "prev": None}
        elif word == "VALUE":
            self.boxes[rest[0]]["value"] = rest[1]
        elif word == "MOVE":
            self.boxes[rest[0]]["place"] = rest[1:]
        elif word == "LINK":
            self.boxes[rest[0]][rest[1]] = rest[2]
        elif word == "RENAME":
            assert rest[1] not in self.boxes
            self.boxes[rest[1]] = self.boxes.pop(rest[0])
            self.redirect(*rest)
        elif word == "DELETE":
            del self.boxes[rest[0]]
            self.redirect(rest[0], None)
        elif word == "VAR":
            self.variables[rest[0]] = rest[1]
        elif word == "UNVAR":
            del self.variables[rest[0]]
        return word

    def redirect(self, old, new):
        for node in self.boxes.values():
            for arrow in ("next", "prev"):
                if node[arrow] == old:
                    node[arrow] = new
        for variable, target in self.variables.items():
            if target == old:
                self.variables[variable] = new

    def take_correction(self):
        self.wait_for("REVEALED")
        for _ in range(int(self.latest["REVEALED"][0])):
            self.read()


def sign_in():
    return Client(f"TEACH {TOKEN}")


def sign_in_and_leave():
    sign_in().close()


def start_lesson(commands=ONE_BOX):
    """Returns a teacher who has signed in and run these commands."""
    teacher = sign_in()
    teacher.run(commands)
    return teacher


def fill_class(is_narrow=False):
    """Returns the students who got in, and what the next one was told."""
    students = []
    while True:
        try:
            students.append(Client("JOIN", is_narrow))
        except Goodbye as reason:
            return students, str(reason)


def linger(greeting):
    """Returns a connection that has had its first reply, or been closed, and stays open."""
    connection = socket.create_connection(("127.0.0.1", PORT), timeout=60)
    with contextlib.suppress(ConnectionError):
        connection.sendall(f"{greeting}\n".encode())
        connection.recv(4096)
    return connection


def last_word(client):
    """Reads on to the BYE, and returns its reason."""
    try:
        while True:
            client.read()
    except Goodbye as reason:
        return str(reason)


def send_a_byte(connections):
    for connection in connections:
        with contextlib.suppress(ConnectionError):
            connection.send(b"x")


def reply_to(client, command, first_word):
    client.send([command])
    return next_reply(client, first_word)


def next_reply(client, first_word):
    """Returns the rest of each line of the reply that begins with this word."""
    lines = []
    while (word := client.read()) != "OK":
        if word == first_word:
            lines.append(" ".join(client.latest[word]))
    return lines


def predict(edit):
    student = Client("JOIN")
    student.run([edit, "SUBMIT"])
    return student


def box(number, prefix="b"):
    return f"{prefix}{number:031}"


def largest_diagram(prefix="b"):
    """Diagrams with different prefixes have no name or value in common."""
    return (
        [f"NEW {box(i, prefix)} {prefix}{i:063} -2147483648 -2147483648" for i in range(BOXES)]
        + [f"LINK {box(i, prefix)} next {box(i + 1, prefix)}" for i in range(BOXES - 1)]
        + [f"LINK {box(i + 1, prefix)} prev {box(i, prefix)}" for i in range(BOXES - 1)]
        + [f"VAR {box(i, prefix)} {box(i, prefix)}" for i in range(VARIABLES)]
    )


@contextlib.contextmanager
def running_server(files=None, memory_mb=None, teachers=f"teacher:{TOKEN}"):
    """Runs the server, with any limits that are given on its open files and its memory. It mustn't panic."""
    _, most_files = resource.getrlimit(resource.RLIMIT_NOFILE)
    resource.setrlimit(resource.RLIMIT_NOFILE, (min(most_files, 4096), most_files))
    settings = {"TEACHERS": teachers}
    if memory_mb:
        settings["STET_MEMORY"] = f"{memory_mb}M"

    def limit_files():
        if files:
            resource.setrlimit(resource.RLIMIT_NOFILE, (files, files))

    log = tempfile.TemporaryFile("w+")
    server = subprocess.Popen(
        [os.environ["PROGRAM"], "--listen", f"127.0.0.1:{PORT}"],
        env={**os.environ, **settings},
        preexec_fn=limit_files,
        stdout=subprocess.PIPE,
        stderr=log,
    )
    try:
        assert server.stdout.readline().startswith(b"listening")
        yield server
        server.terminate()
        assert server.wait(10) == 0
    finally:
        server.kill()
        server.wait()
        log.seek(0)
        logged = log.read()
        sys.stderr.write(logged)
    assert "panic" not in logged.lower()
