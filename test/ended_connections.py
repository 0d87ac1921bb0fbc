#!/usr/bin/env python3
"""Leaves connections open after they've been refused, replaced, dropped or otherwise ended.

However many there are, a teacher and a seat with its key get in at the first try. While there's
room, a refused or replaced connection also gets its BYE.
"""
import random
import socket
import time

from harness import (
    PORT, Client, fill_class, largest_diagram, last_word, linger, running_server, send_a_byte, sign_in,
    sign_in_and_leave, start_lesson,
)

# Every way of ending, in a full class on a small machine

MEMORY_MB, SEATS, LEFTOVERS = 128, 24, 40  # The machine has room for 32 connections.


class Lesson:
    def __init__(self):
        self.teacher = sign_in()
        self.students = [Client(f"JOIN s{number}") for number in range(SEATS - 1)]
        self.ann = Client("JOIN ann")
        self.teacher.run(largest_diagram())

    def seat(self):
        self.ann = Client(self.ann.return_greeting(), is_narrow=True)
        return self.ann


# Each of these ends a connection, as far as the server is concerned, and returns its open socket.
def refused(greeting):
    return lambda _: linger(greeting)


def replaced(misbehave):
    def leave(lesson):
        old = lesson.seat()
        misbehave(old)
        lesson.seat()
        return old.socket

    return leave


def dropped(misbehave):
    def leave(lesson):
        old = lesson.seat()
        misbehave(old)
        lesson.teacher.run(["DROP ann"])
        lesson.ann = Client("JOIN ann")
        return old.socket

    return leave


def teacher_who(misbehaves):
    def leave(_):
        teacher = sign_in()
        misbehaves(teacher)
        teacher.lines.readline()
        return teacher.socket

    return leave


def do_nothing(_):
    pass


def ask_who(client):
    client.send(["WHO"])


def overrun_a_line(client):
    client.send(["x" * 2000])


def half_close(client):
    client.socket.shutdown(socket.SHUT_WR)


GREETINGS = ["HELLO", "TEACH guess", "JOIN", "JOIN ann", "JOIN ann guess", "x" * 2000, "GET / HTTP/1.1"]
HABITS = [do_nothing, Client.lose_network, Client.stall, ask_who, overrun_a_line, half_close]
WAYS = {
    **{f"refused after {greeting[:20]}": refused(greeting) for greeting in GREETINGS},
    **{f"{end.__name__} after {habit.__name__}": end(habit) for end in (replaced, dropped) for habit in HABITS},
    **{f"a teacher after {habit.__name__}": teacher_who(habit) for habit in (overrun_a_line, half_close)},
}


def leave_behind(ways):
    lesson, leftovers = Lesson(), []
    for way in ways:
        leftovers.append(way(lesson))
        send_a_byte(leftovers)
    sign_in_and_leave()
    lesson.seat()
    for student in lesson.students:
        student.run(["WHO"])


# One student who keeps connecting


def one_student_keeps_connecting(times, has_key):
    _teacher, ann = start_lesson(), Client("JOIN ann")
    lingering = []
    for number in range(1, times + 1):
        lingering.append(linger(ann.return_greeting() if has_key else "JOIN ann"))
        if number % 50 == 0:
            send_a_byte(lingering)
    for _ in range(3):
        sign_in_and_leave()
        time.sleep(0.2)
        send_a_byte(lingering)
    if not has_key:
        ann.run(["SHOW"])


def dismissed_connections_stall():
    """Connections that were replaced or dropped, and read nothing, don't shut the teachers out."""
    teacher = start_lesson(largest_diagram())

    def join_and_get_stuck(greeting):
        student = Client(greeting, is_narrow=True)
        student.stall()
        time.sleep(0.05)  # By then the server's write is stuck.
        return student

    first = join_and_get_stuck("JOIN ann")
    _, key = first.latest["SEAT"]

    # While there's room, a slow one still gets its goodbye.
    stalled = [join_and_get_stuck(f"JOIN ann {key}")]
    assert last_word(first) == "replaced"

    for _ in range(20):
        stalled += [join_and_get_stuck(f"JOIN ann {key}"), join_and_get_stuck("JOIN bob")]
        teacher.run(["DROP bob"])
    _teachers = [sign_in() for _ in range(7)]


# Goodbyes


def refusal_arrives_despite_more_input():
    """While there's room, a refused client isn't reset for what it goes on sending."""
    with socket.create_connection(("127.0.0.1", PORT), timeout=60) as connection:
        connection.sendall(b"JOIN zed x\nSHOW\n")
        for _ in range(5):
            time.sleep(0.05)
            connection.sendall(b"SHOW\n" * 10_000)
        assert connection.makefile().read() == "BYE wrong_key\n"


def every_seat_is_taken_over():
    """Each old connection gets its goodbye, and the class is as full as it was."""
    old = [Client(f"JOIN s{number}") for number in range(24)]
    new = [Client(student.return_greeting()) for student in old]
    assert [last_word(student) for student in old] == ["replaced"] * len(new)
    assert fill_class() == ([], "class_full")
    _teacher = sign_in()


for name, way in WAYS.items():
    print(name, flush=True)
    with running_server(memory_mb=MEMORY_MB):
        leave_behind([way] * LEFTOVERS)

print("a random mix of those", flush=True)
with running_server(memory_mb=MEMORY_MB):
    leave_behind(random.Random(1).choices(list(WAYS.values()), k=5 * LEFTOVERS))

for memory_mb, times in [(2048, 700), (512, 200)]:
    for has_key in (False, True):
        with running_server(files=1024, memory_mb=memory_mb):
            one_student_keeps_connecting(times, has_key)

with running_server(memory_mb=64):
    dismissed_connections_stall()

with running_server():
    refusal_arrives_despite_more_input()

with running_server(memory_mb=128):
    every_seat_is_taken_over()
