#!/usr/bin/env python3
"""Runs one lesson whose students lose their network, stall or read slowly, each at drawn times.

Exactly those who take nothing for a minute have to go, and within 15 seconds more. It takes 100 s.

    PROGRAM=tmp/main PORT=7000 slow/drawn_outages.py
"""
import contextlib
import pathlib
import random
import sys
import time

sys.path.insert(0, str(pathlib.Path(__file__).resolve().parent.parent / "test"))
from harness import Client, reply_to, running_server, start_lesson

HABITS = ["listens", "trickles", "blips", "is_lost", "talks_but_is_deaf", "stalls"]
BURST = ["ASK " + "q" * 1000, "CANCEL"] * 200  # It's more than a narrow network holds.
FIRST_BURST_AT, SECOND_BURST_AT = 22, 55


class Student:
    def __init__(self, name, generator):
        self.name, self.habit, self.start = name, generator.choice(HABITS), generator.randint(1, 20)
        self.client = Client(f"JOIN {name}", is_narrow=self.habit in ("trickles", "stalls") or generator.random() < 0.5)
        self.client.socket.setblocking(False)
        self.back_at = self.start + generator.randint(1, 20)
        # A stalled one's machine goes on taking lines until the burst fills its buffer.
        self.last_took_at = {"is_lost": self.start, "talks_but_is_deaf": self.start, "stalls": FIRST_BURST_AT}.get(self.habit)

    def act(self, second):
        if second == self.start and self.habit in ("blips", "is_lost", "talks_but_is_deaf"):
            self.client.lose_network()
        if second == self.back_at and self.habit == "blips":
            self.client.regain_network()
        with contextlib.suppress(BlockingIOError, ConnectionError):
            if self.habit == "talks_but_is_deaf":
                self.client.send(["WHO"])
            if self.habit == "trickles":
                if second % 5 == 0:
                    self.client.socket.recv(4096)
            elif self.habit != "stalls" or second < FIRST_BURST_AT:
                while self.client.socket.recv(1 << 20):
                    pass

    def check(self, second, presence):
        silence = 0 if self.last_took_at is None else second - self.last_took_at
        if not 60 <= silence < 75:
            assert presence == ("here" if silence < 60 else "away"), (self.name, self.habit, presence, silence)


with running_server():
    teacher, generator = start_lesson(), random.Random(1)
    students = [Student(f"s{number:02}", generator) for number in range(60)]
    start = time.monotonic()
    for second in range(1, 101):
        time.sleep(max(0, start + second - time.monotonic()))
        for student in students:
            student.act(second)
        teacher.run(BURST if second in (FIRST_BURST_AT, SECOND_BURST_AT) else ["MOVE a 1 0"])
        for student, line in zip(students, reply_to(teacher, "WHO", "STUDENT"), strict=True):
            student.check(second, line.split()[1])
