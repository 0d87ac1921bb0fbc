#!/usr/bin/env python3
"""Runs the built server with the largest class and the largest diagram that it allows."""
import socket
import time

from harness import (
    BOXES, FIVE_BOXES, PORT, STUDENTS, Client, box, largest_diagram, next_reply, reply_to, running_server, start_lesson,
)


def timed(what, work):
    start = time.monotonic()
    result = work()
    print(f"{what}: {time.monotonic() - start:.2f} s", flush=True)
    return result


def submit_all(students, edits_for):
    for number, student in enumerate(students):
        student.send(edits_for(number) + ["SUBMIT"])
    for number, student in enumerate(students):
        for _ in range(len(edits_for(number)) + 1):
            student.wait_for("OK")


def reveal(teacher, students):
    timed("the reveal", lambda: teacher.run(["REVEAL"]))
    for student in students:
        student.take_correction()
        assert (student.boxes, student.variables) == (teacher.boxes, teacher.variables)


def teach():
    teacher = start_lesson(largest_diagram())
    students = timed("joining", lambda: [Client("JOIN") for _ in range(STUDENTS)])
    with socket.create_connection(("127.0.0.1", PORT), timeout=60) as extra:
        extra.sendall(b"JOIN\n")
        assert extra.makefile().readline() == "BYE class_full\n"

    # A student who keeps up may ask for several outboxes' worth at once.
    timed("100 SHOWs", lambda: students[0].run(["SHOW"] * 100))

    # The slowest to group: every guess is different, but only in the last box to be compared.
    teacher.run(["ASK " + "?" * 1020, f"ANSWER VALUE {box(BOXES - 1)} 7"])
    timed("500 ideas", lambda: submit_all(students, lambda n: [f"VALUE {box(BOXES - 1)} {n}"]))
    teacher.run(["SHOW"])
    total, *ideas = teacher.latest["COUNT"]
    assert total == "500/500" and [idea.split(":")[1] for idea in ideas] == ["1"] * STUDENTS
    reveal(teacher, students)
    assert [n for n, student in enumerate(students) if student.latest["VERDICT"] == ["right"]] == [7]

    # The slowest to correct: every guess is right, but each box has its neighbor's name.
    teacher.run(["ASK again"] + [f"ANSWER RENAME {box(i)} {box(i + 1)}" for i in reversed(range(BOXES))])
    timed("one idea", lambda: submit_all(students, lambda n: [f"MOVE {box(0)} {n} {n}"]))
    reveal(teacher, students)
    assert teacher.latest["COUNT"] == ["500/500", "1:500"] and teacher.latest["VERDICT"] == ["idea", "1"]


def submit_at_once():
    teacher = start_lesson(FIVE_BOXES + ["ASK what next?"])
    students = [Client("JOIN") for _ in range(STUDENTS)]
    start = time.monotonic()
    submit_all(students, lambda _: [])
    submitted = time.monotonic()
    while teacher.latest["COUNT"] != ["500/500", "1:500"]:
        teacher.read()
    assert submitted - start < 2 and time.monotonic() - submitted < 1


def miss_the_reveal():
    """Every seat is away for the reveal of the slowest correction, and then returns for its recap."""
    teacher = start_lesson(largest_diagram() + ["ASK " + "?" * 1020])
    teacher.run([f"ANSWER RENAME {box(i)} {box(i + 1)}" for i in reversed(range(BOXES))])
    students = timed("taking seats", lambda: [Client(f"JOIN {box(n, 's')}") for n in range(STUDENTS)])
    submit_all(students, lambda n: [f"MOVE {box(0)} {n} {n}"])
    greetings = [student.return_greeting() for student in students]
    assert len({student.latest["SEAT"][1] for student in students}) == STUDENTS

    def disconnect(expected):
        for student in students:
            student.close()
        deadline = time.monotonic() + 30
        while reply_to(teacher, "WHO", "STUDENT") != [f"{box(n, 's')} {expected}" for n in range(STUDENTS)]:
            assert time.monotonic() < deadline

    disconnect("away 1 0/0")
    timed("the reveal", lambda: teacher.run(["REVEAL"]))
    students = timed("returning", lambda: [Client(greeting) for greeting in greetings])
    recaps = timed("500 recaps", lambda: [reply_to(student, "RECAP", "RECAP") for student in students])
    for number, (student, recap) in enumerate(zip(students, recaps)):
        assert (student.boxes, student.variables) == (teacher.boxes, teacher.variables)
        assert f"NEW {box(0)} b{0:063} {number} {number}" in recap and "VERDICT right" in recap
    timed("100 RECAPs at once", lambda: students[0].run(["RECAP"] * 100))

    disconnect("away - 1/1")
    timed("pruning", lambda: teacher.run(["PRUNE"]))
    assert reply_to(teacher, "WHO", "STUDENT") == []


def ask_who_is_in_class():
    """The longest list, while every seat has an idea of its own."""
    teacher = start_lesson(largest_diagram() + ["ASK what next?"])
    names = [box(n, "s") for n in range(STUDENTS)]
    students = [Client(f"JOIN {name}") for name in reversed(names)]
    submit_all(students, lambda n: [f"VALUE {box(0)} {n}"])
    expected = [f"{name} here - 0/0" for name in names]

    def ask_at_once(askers, times):
        for student in askers:
            student.send(["WHO"] * times)
        # The teacher is served meanwhile, and still has every prediction.
        lines = timed("the teacher's WHO", lambda: reply_to(teacher, "WHO", "STUDENT"))
        assert sorted(int(line.split()[2]) for line in lines) == list(range(1, STUDENTS + 1))
        for student in askers:
            for _ in range(times):
                assert next_reply(student, "STUDENT") == expected and student.latest["GUESTS"] == ["0"]

    timed("500 students' WHOs", lambda: ask_at_once(students, 1))
    timed("200 WHOs at once, which would fill several outboxes", lambda: ask_at_once(students[:1], 200))


for lesson in (teach, submit_at_once, miss_the_reveal, ask_who_is_in_class):
    with running_server():
        lesson()
