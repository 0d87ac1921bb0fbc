#!/usr/bin/env python3
"""Runs the built server with students who stop reading, while the teacher's script goes on."""
import time
from concurrent.futures import ThreadPoolExecutor

from harness import Client, reply_to, running_server, sign_in_and_leave, start_lesson

EDITS = 200_000


def follow_moves(student):
    for number in range(EDITS):
        assert student.lines.readline() == f"MOVE a {number % 10} 0\n"


def read_a_little(student):
    try:
        student.socket.recv(4096)
    except ConnectionResetError:
        pass


def all_but_one_stall(seats, is_trickling=False):
    teacher = start_lesson()
    ann = Client("JOIN ann")
    stalled = [Client(f"JOIN s{number}", is_narrow=True) for number in range(1, seats)]
    last_read = time.monotonic()
    with ThreadPoolExecutor() as pool:
        following = pool.submit(follow_moves, ann)
        for sent in range(100, EDITS + 1, 100):
            teacher.run([f"MOVE a {number % 10} 0" for number in range(100)])
            if sent % 10_000 == 0:
                sign_in_and_leave()
            if is_trickling and time.monotonic() - last_read >= 5:
                last_read = time.monotonic()
                for student in stalled:
                    read_a_little(student)
        following.result()

    away = sorted(f"s{number} away - 0/0" for number in range(1, seats))
    assert reply_to(teacher, "WHO", "STUDENT") == ["ann here - 0/0"] + away
    returned = Client(stalled[0].return_greeting())
    assert returned.latest["NEW"] == ["a", "1", "9", "0"]


if __name__ == "__main__":
    with running_server(memory_mb=512):
        all_but_one_stall(120)
