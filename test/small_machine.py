#!/usr/bin/env python3
"""Runs the built server with too few files or too little memory for the largest class."""
from harness import TOKEN, Client, Goodbye, running_server


def fill_class():
    """Returns the students who got in, and what the next one was told."""
    students = []
    while True:
        try:
            students.append(Client("JOIN"))
        except Goodbye as reason:
            return students, str(reason)


def teacher_arrives_last():
    _students, _ = fill_class()
    Client(f"TEACH {TOKEN}")


with running_server(files=256):
    teacher_arrives_last()
