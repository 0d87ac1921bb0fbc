#!/usr/bin/env python3
"""Measures the memory that stalled students cost, however their lines are cut up and shared.

The server counts on 2 MiB for each connection when it works out how many it has room for.
"""
import pathlib
import random
from concurrent.futures import ThreadPoolExecutor

from harness import Client, running_server, start_lesson

STALLED, MOST_MIB_EACH, BEHIND = 16, 2, 1_000_000


# These return some of a teacher's commands, and how many bytes they send each student.
def shared_line(_):
    return ["MOVE a 1 0"], len("MOVE a 1 0\n")


def own_line(question_size):
    """The lines that end a question are written for each student separately."""
    return ["ASK " + "q" * question_size, "CANCEL"], question_size + len("ASKED \nCANCELED 0\n")


def peak_mib(server):
    status = pathlib.Path(f"/proc/{server.pid}/status").read_text()
    return int(status.split("VmHWM:")[1].split()[0]) / 1024


def mib_each(server, draw):
    teacher = start_lesson()
    students = [Client("JOIN", is_narrow=True) for _ in range(STALLED)]
    before = peak_mib(server)

    def fill_outboxes():
        sent = 0
        while sent < BEHIND:
            steps = [draw() for _ in range(50)]
            teacher.run([command for commands, _ in steps for command in commands])
            sent += sum(size for _, size in steps)

    # Each reads enough for the server to start on their full outbox, which then fills again.
    # They read side by side, since each may have to wait for TCP's next retry, and those back off.
    fill_outboxes()
    with ThreadPoolExecutor(STALLED) as pool:
        list(pool.map(lambda student: student.lines.read(300_000), students))
    fill_outboxes()
    return (peak_mib(server) - before) / STALLED


generator = random.Random(1)
for kinds, longest in [([shared_line], 1), ([own_line], 1), ([own_line], 1020), ([shared_line, own_line], 100)]:
    with running_server() as server:
        used = mib_each(server, lambda: generator.choice(kinds)(generator.randint(1, longest)))
        print([kind.__name__ for kind in kinds], longest, f"{used:.1f} MiB each", flush=True)
        assert used < MOST_MIB_EACH
