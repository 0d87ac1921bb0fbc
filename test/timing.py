#!/usr/bin/env python3
"""Checks that classmates' guesses don't change how long a SUBMIT takes.

Each check compares two times that are measured in turns, so a slow or busy machine affects both.
"""
import statistics
import time

from harness import BOXES, FIVE_BOXES, Client, box, largest_diagram, predict, running_server, start_lesson


def expect_same_time(one_edit, other_edit, tries):
    student = Client("JOIN")
    times = {one_edit: [], other_edit: []}
    for edit in [one_edit, other_edit] * tries:
        student.run([edit])
        start = time.perf_counter()
        student.run(["SUBMIT"])
        times[edit].append(time.perf_counter() - start)

    # Other work on the machine only adds time, so go by the lower quartile.
    quicker, slower = sorted(statistics.quantiles(samples)[0] for samples in times.values())
    print(f"{quicker * 1e6:.0f} us and {slower * 1e6:.0f} us", flush=True)
    assert slower < 1.5 * quicker


def spy_on_a_classmate():
    """A spy fills the tally with decoys, and then times a classmate's guess and one that nobody has."""
    _teacher = start_lesson(FIVE_BOXES + ["ASK what next?"])
    _classmate = predict("VALUE n4 7")
    _decoys = [predict(f"VALUE n4 decoy{number}") for number in range(400)]
    expect_same_time("VALUE n4 7", "VALUE n4 8", tries=200)


def submit_among_near_misses():
    """One guess differs from its classmates' only in the last box, and the other in the first too."""
    _teacher = start_lesson(largest_diagram() + ["ASK what next?"])
    _classmates = [predict(f"VALUE {box(BOXES - 1)} {number}") for number in range(100)]
    expect_same_time(f"VALUE {box(0)} b{0:063}", f"VALUE {box(0)} c{0:063}", tries=100)


for check in (spy_on_a_classmate, submit_among_near_misses):
    with running_server():
        check()
