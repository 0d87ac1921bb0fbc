#!/usr/bin/env python3
"""Brings a full class, or its teacher, back after a network outage. Everyone has to get in."""
import asyncio
import contextlib
import time

from harness import PORT, TOKEN, Client, reply_to, running_server, sign_in, sign_in_and_leave, start_lesson


def submit_and_lose_network(teacher, seats):
    students = [Client(f"JOIN s{number}") for number in range(1, seats + 1)]
    teacher.run(["ASK q"])
    for student in students:
        student.send(["VALUE a 7", "SUBMIT"])
    for student in students:
        student.wait_for("OK")
        student.wait_for("OK")
        student.lose_network()
    return students


def return_in_turn(students, teacher_every):
    returned = []
    for student in students:
        returned.append(Client(student.return_greeting()))
        if len(returned) % teacher_every == 0:
            sign_in_and_leave()
    return returned


def expect_all_here(teacher, seats):
    assert reply_to(teacher, "SHOW", "COUNT")[-1] == f"{seats}/{seats} 1:{seats}"
    assert [line.split()[1] for line in reply_to(teacher, "WHO", "STUDENT")] == ["here"] * seats


def return_after_an_outage(seats):
    teacher = start_lesson()
    lost = submit_and_lose_network(teacher, seats)
    returned = return_in_turn(lost, teacher_every=50)
    for student in returned:
        assert student.latest["NEW"] == ["a", "7", "0", "0"] and "SUBMITTED" in student.latest
    expect_all_here(teacher, seats)


def return_after_stalling(seats):
    teacher = start_lesson()
    stalled = [Client(f"JOIN s{number}", is_narrow=True, receive_buffer=2048) for number in range(seats)]
    teacher.run([f"MOVE a {number} 0" for number in range(600)])
    return_in_turn(stalled, teacher_every=10)


async def keep_trying(greeting):
    while True:
        with contextlib.suppress(ConnectionError):
            reader, writer = await asyncio.open_connection("127.0.0.1", PORT)
            writer.write(f"{greeting}\n".encode())
            async for line in reader:
                if line == b"OK\n":
                    return writer
                assert line == b"BYE full\n" or not line.startswith(b"BYE"), line
            writer.close()
        await asyncio.sleep(0.1)


def return_all_at_once(seats):
    teacher = start_lesson()
    lost = submit_and_lose_network(teacher, seats)
    greetings = [student.return_greeting() for student in lost] + [f"TEACH {TOKEN}"]

    async def return_all():
        start = time.monotonic()
        _returned = await asyncio.wait_for(asyncio.gather(*map(keep_trying, greetings)), 10)
        print(f"{seats} seats were in after {time.monotonic() - start:.1f} s", flush=True)
        expect_all_here(teacher, seats)

    asyncio.run(return_all())


def lost_teachers_fill_the_machine():
    """A teacher with bad wifi reconnects until no connection is free, while the lesson goes on."""
    teacher = start_lesson()
    students = [Client(f"JOIN s{number}") for number in range(120)]
    lost = [sign_in() for _ in range(7)]
    for client in lost:
        client.lose_network()
    teacher.run(["MOVE a 1 0"])

    async def come_in():
        for greeting in (students[0].return_greeting(), f"TEACH {TOKEN}"):
            (await keep_trying(greeting)).close()

    asyncio.run(asyncio.wait_for(come_in(), 10))
    for client in [teacher] + students[1:]:
        client.run(["SHOW"])


with running_server(files=1024, memory_mb=512):
    lost_teachers_fill_the_machine()

for memory_mb, seats in [(2048, 500), (512, 120)]:
    for lesson in (return_after_an_outage, return_after_stalling, return_all_at_once):
        with running_server(files=1024, memory_mb=memory_mb):
            lesson(seats)
