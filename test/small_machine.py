#!/usr/bin/env python3
"""Runs the built server with too few files or too little memory for the largest class."""
from harness import STUDENTS, TOKEN, Client, Goodbye, running_server


def fill_class():
    """Returns the students who got in, and what the next one was told."""
    students = []
    while True:
        try:
            students.append(Client("JOIN"))
        except Goodbye as reason:
            return students, str(reason)


def teachers_arrive_last():
    """However many students get in, eight teachers still can. Returns how many did."""
    students, reason = fill_class()
    assert reason == "class_full" and students, reason
    teachers = [Client(f"TEACH {TOKEN}") for _ in range(8)]
    teachers[-1].run(["ASK who is here?"])
    assert teachers[-1].latest["COUNT"] == [f"0/{len(students)}"]

    # No more is kept from students than that, so a ninth teacher finds the machine full.
    if len(students) < STUDENTS:
        try:
            Client(f"TEACH {TOKEN}")
            assert False, "a student was turned away needlessly"
        except Goodbye as goodbye:
            assert str(goodbye) == "full"

    # A student who leaves frees a seat, though the teachers are all there.
    students.pop().close()
    teachers[-1].wait_for("COUNT")
    teachers[-1].run(["CANCEL"])
    students.append(Client("JOIN"))
    return len(students)


for limits in [{"files": n} for n in (128, 256, 512)] + [{"memory_mb": n} for n in (64, 128, 250)]:
    with running_server(**limits):
        print(limits, "has room for", teachers_arrive_last(), "students", flush=True)

with running_server(files=1024, memory_mb=2048):
    assert teachers_arrive_last() == STUDENTS
