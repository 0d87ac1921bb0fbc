#!/usr/bin/env python3
"""Runs the built server with the largest class and the largest diagram that it allows.

The clients keep their diagrams with code of their own, from the lines that they're sent.
"""
import os
import resource
import secrets
import socket
import subprocess
import time

STUDENTS, BOXES, VARIABLES = 500, 200, 100
PORT = int(os.environ["PORT"])
TOKEN = secrets.token_hex(16)


class Client:
    def __init__(self, greeting):
        self.socket = socket.create_connection(("127.0.0.1", PORT), timeout=60)
        self.lines = self.socket.makefile(encoding="utf-8")
        self.boxes, self.variables, self.latest = {}, {}, {}
        self.run([greeting])

    def send(self, commands):
        self.socket.sendall("".join(f"{command}\n" for command in commands).encode())

    def wait_for(self, wanted):
        while self.read() != wanted:
            pass

    def run(self, commands):
        self.send(commands)
        for _ in commands:
            self.wait_for("OK")

    def read(self):
        word, *rest = self.lines.readline().split()
        assert word not in ("ERR", "BYE"), rest
        self.latest[word] = rest
        rest = [None if part == "null" else part for part in rest]
        if word == "CLEAR":
            self.boxes, self.variables = {}, {}
        elif word == "NEW":
            assert rest[0] not in self.boxes
            self.boxes[rest[0]] = {"value": rest[1], "place": rest[2:], "next": None, "prev": None}
        elif word == "VALUE":
            self.boxes[rest[0]]["value"] = rest[1]
        elif word == "MOVE":
            self.boxes[rest[0]]["place"] = rest[1:]
        elif word == "LINK":
            self.boxes[rest[0]][rest[1]] = rest[2]
        elif word == "RENAME":
            assert rest[1] not in self.boxes
            self.boxes[rest[1]] = self.boxes.pop(rest[0])
            self.redirect(*rest)
        elif word == "DELETE":
            del self.boxes[rest[0]]
            self.redirect(rest[0], None)
        elif word == "VAR":
            self.variables[rest[0]] = rest[1]
        elif word == "UNVAR":
            del self.variables[rest[0]]
        return word

    def redirect(self, old, new):
        for node in self.boxes.values():
            for arrow in ("next", "prev"):
                if node[arrow] == old:
                    node[arrow] = new
        for variable, target in self.variables.items():
            if target == old:
                self.variables[variable] = new

    def take_correction(self):
        self.wait_for("REVEALED")
        for _ in range(int(self.latest["REVEALED"][0])):
            self.read()


def box(number, prefix="b"):
    return f"{prefix}{number:031}"


def timed(what, work):
    start = time.monotonic()
    result = work()
    print(f"{what}: {time.monotonic() - start:.2f} s", flush=True)
    return result


def submit_all(students, edits_for):
    for number, student in enumerate(students):
        student.send(edits_for(number) + ["SUBMIT"])
    for number, student in enumerate(students):
        for _ in range(len(edits_for(number)) + 1):
            student.wait_for("OK")


def reveal(teacher, students):
    timed("the reveal", lambda: teacher.run(["REVEAL"]))
    for student in students:
        student.take_correction()
        assert (student.boxes, student.variables) == (teacher.boxes, teacher.variables)


def teach():
    teacher = Client(f"TEACH {TOKEN}")
    teacher.run([f"NEW {box(i)} {i:064} -2147483648 -2147483648" for i in range(BOXES)])
    teacher.run([f"LINK {box(i)} next {box(i + 1)}" for i in range(BOXES - 1)])
    teacher.run([f"LINK {box(i + 1)} prev {box(i)}" for i in range(BOXES - 1)])
    teacher.run([f"VAR {box(i, 'v')} {box(i)}" for i in range(VARIABLES)])
    students = timed("joining", lambda: [Client("JOIN") for _ in range(STUDENTS)])
    with socket.create_connection(("127.0.0.1", PORT), timeout=60) as extra:
        extra.sendall(b"JOIN\n")
        assert extra.makefile().readline() == "BYE class_full\n"

    # The slowest to group: every guess is different, but only in the last box to be compared.
    teacher.run(["ASK " + "?" * 1020, f"ANSWER VALUE {box(BOXES - 1)} 7"])
    timed("500 ideas", lambda: submit_all(students, lambda n: [f"VALUE {box(BOXES - 1)} {n}"]))
    teacher.run(["SHOW"])
    total, *ideas = teacher.latest["COUNT"]
    assert total == "500/500" and [idea.split(":")[1] for idea in ideas] == ["1"] * STUDENTS
    reveal(teacher, students)
    assert [n for n, student in enumerate(students) if student.latest["VERDICT"] == ["right"]] == [7]

    # The slowest to correct: every guess is right, but each box has its neighbor's name.
    teacher.run(["ASK again"] + [f"ANSWER RENAME {box(i)} {box(i + 1)}" for i in reversed(range(BOXES))])
    timed("one idea", lambda: submit_all(students, lambda n: [f"MOVE {box(0)} {n} {n}"]))
    reveal(teacher, students)
    assert teacher.latest["COUNT"] == ["500/500", "1:500"] and teacher.latest["VERDICT"] == ["idea", "1"]


def main():
    _, most_files = resource.getrlimit(resource.RLIMIT_NOFILE)
    resource.setrlimit(resource.RLIMIT_NOFILE, (min(most_files, 4096), most_files))
    server = subprocess.Popen(
        [os.environ["PROGRAM"], "--listen", f"127.0.0.1:{PORT}"],
        env={**os.environ, "TEACHERS": f"teacher:{TOKEN}"},
        stdout=subprocess.PIPE,
    )
    try:
        assert server.stdout.readline().startswith(b"listening")
        teach()
        server.terminate()
        assert server.wait(10) == 0
    finally:
        server.kill()


main()
