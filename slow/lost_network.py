#!/usr/bin/env python3
"""Runs the built server with students whose network has gone. Each lesson takes 90 seconds.

    PROGRAM=tmp/main PORT=7000 slow/lost_network.py
"""
import pathlib
import sys
import time

sys.path.insert(0, str(pathlib.Path(__file__).resolve().parent.parent / "test"))
from harness import Client, reply_to, running_server, start_lesson


def lose_network(is_editing):
    teacher = start_lesson()
    ann, bob, cy, guest = [Client(greeting) for greeting in ("JOIN ann", "JOIN bob", "JOIN cy", "JOIN")]
    for student in (ann, cy, guest):
        student.lose_network()
    teacher.run(["MOVE a 1 0"])
    start = time.monotonic()

    for second in range(1, 91):
        time.sleep(max(0, start + second - time.monotonic()))
        if second == 20:
            cy.regain_network()
        if is_editing and second % 5 == 0:
            teacher.run(["MOVE a 2 0"])
        if second in (59, 75, 90):
            presence, guests = ("here", "1") if second < 60 else ("away", "0")
            assert reply_to(teacher, "WHO", "STUDENT") == [f"ann {presence} - 0/0", "bob here - 0/0", "cy here - 0/0"]
            assert teacher.latest["GUESTS"] == [guests]

    for student in (bob, cy):
        assert student.lines.readline() == "MOVE a 1 0\n"
    assert reply_to(teacher, "ASK q", "COUNT") == ["0/2"]
    teacher.run(["REVEAL"])
    assert reply_to(teacher, "WHO", "STUDENT") == ["ann away - 0/0", "bob here - 0/1", "cy here - 0/1"]


for is_editing in (False, True):
    with running_server():
        lose_network(is_editing)
