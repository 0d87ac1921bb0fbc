#!/usr/bin/env python3
"""Runs the built server with too few files or too little memory for the largest class."""
from harness import (
    BOXES, STUDENTS, VARIABLES, Client, Goodbye, box, fill_class, largest_diagram, running_server, sign_in,
)


def teachers_arrive_last():
    """However many students get in, eight teachers still can. Returns how many did."""
    students, reason = fill_class()
    assert reason == "class_full" and students, reason
    teachers = [sign_in() for _ in range(8)]
    teachers[-1].run(["ASK who is here?"])
    assert teachers[-1].latest["COUNT"] == [f"0/{len(students)}"]

    # No more is kept from students than that, so a ninth teacher finds the machine full.
    if len(students) < STUDENTS:
        try:
            sign_in()
            assert False, "a student was turned away needlessly"
        except Goodbye as goodbye:
            assert str(goodbye) == "full"

    # A student who leaves frees a seat, though the teachers are all there.
    students.pop().close()
    teachers[-1].wait_for("COUNT")
    teachers[-1].run(["CANCEL"])
    students.append(Client("JOIN"))
    return len(students)


def redraw(old, new):
    """The edits that replace one of the largest diagrams with another."""
    return (
        [f"UNVAR {box(i, old)}" for i in range(VARIABLES)]
        + [f"DELETE {box(i, old)}" for i in range(BOXES)]
        + largest_diagram(new)
    )


def students_hold_all_they_can():
    """The lesson goes on for one student, while all the others hold as much memory as they can."""
    teacher, attentive = sign_in(), Client("JOIN")
    teacher.run(largest_diagram() + ["ASK what next?"])
    stalled, _ = fill_class(is_narrow=True)
    for number, student in enumerate(stalled):
        student.run([f"VALUE {box(0)} {number}", "SUBMIT"])
        student.send(["SHOW"] * 5)

    def reveal_a_megabyte():
        for old, new in ["bc", "cb"] * 5:
            teacher.run([f"ANSWER {edit}" for edit in redraw(old, new)] + ["REVEAL", "ASK and then?"])
            attentive.take_correction()
            assert (attentive.boxes, attentive.variables) == (teacher.boxes, teacher.variables)

    # Each reads a little, which doesn't buy them room for a second megabyte.
    reveal_a_megabyte()
    for student in stalled:
        student.wait_for("REVEALED")
    teacher.run(["SHOW"])
    assert teacher.latest["COUNT"] == [f"0/{len(stalled) + 1}"]
    reveal_a_megabyte()
    assert teacher.latest["COUNT"] == ["0/1"]


for limits in [{"files": n} for n in (128, 256, 512)] + [{"memory_mb": n} for n in (64, 128, 250, 2000)]:
    with running_server(**limits):
        print(limits, "has room for", teachers_arrive_last(), "students", flush=True)

with running_server(files=1024, memory_mb=2048):
    assert teachers_arrive_last() == STUDENTS

for memory_mb in (64, 512):
    with running_server(memory_mb=memory_mb):
        students_hold_all_they_can()
