#!/usr/bin/env python3
"""Runs the built server with too few files or too little memory for the largest class."""
import time

from harness import (
    BOXES, STUDENTS, VARIABLES, Client, Goodbye, box, largest_diagram, last_word, running_server, sign_in, start_lesson,
)


def fill_class(is_narrow=False):
    """Returns the students who got in, and what the next one was told."""
    students = []
    while True:
        try:
            students.append(Client("JOIN", is_narrow))
        except Goodbye as reason:
            return students, str(reason)


def teachers_arrive_last():
    """However many students get in, eight teachers still can. Returns how many did."""
    students, reason = fill_class()
    assert reason == "class_full" and students, reason
    teachers = [sign_in() for _ in range(8)]
    teachers[-1].run(["ASK who is here?"])
    assert teachers[-1].latest["COUNT"] == [f"0/{len(students)}"]

    # No more is kept from students than that, so a ninth teacher finds the machine full.
    if len(students) < STUDENTS:
        try:
            sign_in()
            assert False, "a student was turned away needlessly"
        except Goodbye as goodbye:
            assert str(goodbye) == "full"

    # A student who leaves frees a seat, though the teachers are all there.
    students.pop().close()
    teachers[-1].wait_for("COUNT")
    teachers[-1].run(["CANCEL"])
    students.append(Client("JOIN"))
    return len(students)


def dismissed_connections_stall():
    """Connections that were replaced or dropped, and read nothing, don't shut the teachers out."""
    teacher = start_lesson(largest_diagram())

    def join_and_get_stuck(greeting):
        student = Client(greeting, is_narrow=True)
        student.stall()
        time.sleep(0.05)  # By then the server's write is stuck.
        return student

    first = join_and_get_stuck("JOIN ann")
    _, key = first.latest["SEAT"]

    # While there's room, a slow one still gets its goodbye.
    stalled = [join_and_get_stuck(f"JOIN ann {key}")]
    assert last_word(first) == "replaced"

    for _ in range(20):
        stalled += [join_and_get_stuck(f"JOIN ann {key}"), join_and_get_stuck("JOIN bob")]
        teacher.run(["DROP bob"])
    _teachers = [sign_in() for _ in range(7)]


def a_full_class_returns():
    """Every seat is taken over, as after a wifi outage, and each old connection gets its goodbye."""
    old = [Client(f"JOIN s{number}") for number in range(24)]
    new = [Client(student.return_greeting()) for student in old]
    assert [last_word(student) for student in old] == ["replaced"] * len(new)
    assert fill_class() == ([], "class_full")
    _teacher = sign_in()


def redraw(old, new):
    """The edits that replace one of the largest diagrams with another."""
    return (
        [f"UNVAR {box(i, old)}" for i in range(VARIABLES)]
        + [f"DELETE {box(i, old)}" for i in range(BOXES)]
        + largest_diagram(new)
    )


def students_hold_all_they_can():
    """The lesson goes on for one student, while all the others hold as much memory as they can."""
    teacher, attentive = sign_in(), Client("JOIN")
    teacher.run(largest_diagram() + ["ASK what next?"])
    stalled, _ = fill_class(is_narrow=True)
    for number, student in enumerate(stalled):
        student.run([f"VALUE {box(0)} {number}", "SUBMIT"])
        student.send(["SHOW"] * 5)

    def reveal_a_megabyte():
        for old, new in ["bc", "cb"] * 5:
            teacher.run([f"ANSWER {edit}" for edit in redraw(old, new)] + ["REVEAL", "ASK and then?"])
            attentive.take_correction()
            assert (attentive.boxes, attentive.variables) == (teacher.boxes, teacher.variables)

    # Each reads a little, which doesn't buy them room for a second megabyte.
    reveal_a_megabyte()
    for student in stalled:
        student.wait_for("REVEALED")
    teacher.run(["SHOW"])
    assert teacher.latest["COUNT"] == [f"0/{len(stalled) + 1}"]
    reveal_a_megabyte()
    assert teacher.latest["COUNT"] == ["0/1"]


for limits in [{"files": n} for n in (128, 256, 512)] + [{"memory_mb": n} for n in (64, 128, 250, 2000)]:
    with running_server(**limits):
        print(limits, "has room for", teachers_arrive_last(), "students", flush=True)

with running_server(files=1024, memory_mb=2048):
    assert teachers_arrive_last() == STUDENTS

with running_server(memory_mb=64):
    dismissed_connections_stall()

with running_server(memory_mb=128):
    a_full_class_returns()

for memory_mb in (64, 512):
    with running_server(memory_mb=memory_mb):
        students_hold_all_they_can()
