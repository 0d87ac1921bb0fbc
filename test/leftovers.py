#!/usr/bin/env python3
"""Leaves connections open in every way that one can be over, in a full class on a small machine.

However many there are, a teacher and a seat with its key get in at the first try.
"""
import random
import socket

from harness import Client, largest_diagram, linger, running_server, send_a_byte, sign_in, sign_in_and_leave

MEMORY_MB, SEATS, LEFTOVERS = 128, 24, 40  # The machine has room for 32 connections.


class Lesson:
    def __init__(self):
        self.teacher = sign_in()
        self.students = [Client(f"JOIN s{number}") for number in range(SEATS - 1)]
        self.ann = Client("JOIN ann")
        self.teacher.run(largest_diagram())

    def seat(self):
        self.ann = Client(self.ann.return_greeting(), is_narrow=True)
        return self.ann


# Each of these ends a connection, as far as the server is concerned, and returns its open socket.
def refused(greeting):
    return lambda _: linger(greeting)


def replaced(misbehave):
    def leave(lesson):
        old = lesson.seat()
        misbehave(old)
        lesson.seat()
        return old.socket

    return leave


def dropped(misbehave):
    def leave(lesson):
        old = lesson.seat()
        misbehave(old)
        lesson.teacher.run(["DROP ann"])
        lesson.ann = Client("JOIN ann")
        return old.socket

    return leave


def teacher_who(misbehaves):
    def leave(_):
        teacher = sign_in()
        misbehaves(teacher)
        teacher.lines.readline()
        return teacher.socket

    return leave


def overrun_a_line(client):
    client.send(["x" * 2000])


def half_close(client):
    client.socket.shutdown(socket.SHUT_WR)


GREETINGS = ["HELLO", "TEACH guess", "JOIN", "JOIN ann", "JOIN ann guess", "x" * 2000, "GET / HTTP/1.1"]
HABITS = [lambda _: None, Client.lose_network, Client.stall, lambda client: client.send(["WHO"]), overrun_a_line, half_close]
WAYS = (
    [refused(greeting) for greeting in GREETINGS]
    + [end(habit) for end in (replaced, dropped) for habit in HABITS]
    + [teacher_who(habit) for habit in (overrun_a_line, half_close)]
)


def leave_behind(ways):
    lesson, leftovers = Lesson(), []
    for way in ways:
        leftovers.append(way(lesson))
        send_a_byte(leftovers)
    sign_in_and_leave()
    lesson.seat()
    for student in lesson.students:
        student.run(["WHO"])


for number, way in enumerate(WAYS):
    print("way", number, flush=True)
    with running_server(memory_mb=MEMORY_MB):
        leave_behind([way] * LEFTOVERS)

with running_server(memory_mb=MEMORY_MB):
    leave_behind(random.Random(1).choices(WAYS, k=5 * LEFTOVERS))
