#!/usr/bin/env python3
"""Measures how often a student who times replies can pick out a classmate's guess from five.

    PROGRAM=tmp/main PORT=7000 slow/spy.py [SPY ...]

Each spy takes five minutes, and with no arguments they all run. Use an idle machine. A whole run
makes 30 comparisons, so about one in forty fails by chance: confirm a failure with more lessons.

In the recorded run, where chance is 20%, this is how often the classmate's value was the slowest
and the quickest. Each row is 90 lessons.

    one_connection      23%  14%
    fresh_connections   12%  32%  (This didn't repeat: 320 more lessons gave 20% and 18%.)
    long_bursts         13%  26%
    second_connection   18%  22%
    second_greeting     23%  17%

With SECONDS at 18, long_bursts and second_greeting each found it the slowest in 7 of 15 lessons. A
shared guess adds about 20 ns to each SUBMIT in a burst, and about 2 us to the JOIN's 110 us.
"""
import collections
import pathlib
import random
import selectors
import socket
import statistics
import struct
import subprocess
import sys
import time

sys.path.insert(0, str(pathlib.Path(__file__).resolve().parent.parent / "test"))
from harness import FIVE_BOXES, PORT, predict, running_server, start_lesson

LESSONS, SECONDS = 30, 3
MOST_BY_CHANCE = 13  # Chance is 6, and gives more than this about one time in a thousand.


def turns(values):
    end = time.monotonic() + SECONDS
    while time.monotonic() < end:
        yield from random.sample(values, len(values))


def await_replies(connection, count=1):
    received = b""
    while received.count(b"OK\n") < count:
        piece = connection.recv(1 << 16)
        assert piece and b"ERR" not in piece
        received += piece


def time_commands(connection, commands):
    start = time.perf_counter_ns()
    connection.sendall(commands)
    await_replies(connection, commands.count(b"\n"))
    return time.perf_counter_ns() - start


def connect():
    connection = socket.create_connection(("127.0.0.1", PORT))
    connection.setsockopt(socket.IPPROTO_TCP, socket.TCP_NODELAY, 1)
    # Closing with a reset frees the port at once.
    connection.setsockopt(socket.SOL_SOCKET, socket.SO_LINGER, struct.pack("ii", 1, 0))
    return connection


def join():
    connection = connect()
    time_commands(connection, b"JOIN\n")
    return connection


# A spy yields a value and a time for each try.


def one_connection(values):
    spy = join()
    for value in turns(values):
        time_commands(spy, b"VALUE n4 %d\n" % value)
        yield value, time_commands(spy, b"SUBMIT\n")


def fresh_connections(values):
    """Makes each try on a connection of its own, with 50 under way at once."""
    waiting, results, remaining = selectors.DefaultSelector(), [], turns(values)

    def make_tries():
        for value in remaining:
            with connect() as spy:
                for command in (b"JOIN\n", b"VALUE n4 %d\n" % value, b"SUBMIT\n"):
                    start = time.perf_counter_ns()
                    spy.sendall(command)
                    yield spy
                    await_replies(spy)
                results.append((value, time.perf_counter_ns() - start))

    def resume(worker):
        if spy := next(worker, None):
            waiting.register(spy, selectors.EVENT_READ, worker)

    for _ in range(50):
        resume(make_tries())
    while waiting.get_map():
        ready = waiting.select(60)
        assert ready
        for key, _ in ready:
            waiting.unregister(key.fileobj)
            resume(key.data)
    return results


def second_connection(values):
    """Submits on one connection, and meanwhile times a command on another."""
    submitter, watcher = join(), join()
    for value in turns(values):
        submitter.sendall(b"VALUE n4 %d\nSUBMIT\n" % value)
        yield value, time_commands(watcher, b"RESET\n")
        await_replies(submitter, 2)


def second_greeting(values):
    """The same, but it times a JOIN, whose reply isn't held."""
    submitter = join()
    for value in turns(values):
        with connect() as watcher:
            time_commands(submitter, b"VALUE n4 %d\n" % value)
            submitter.sendall(b"SUBMIT\n")
            yield value, time_commands(watcher, b"JOIN\n")
            await_replies(submitter)


def long_bursts(values):
    """Submits 500 times in one write, so that any difference in the server's work adds up."""
    spy = join()
    for value in turns(values):
        yield value, time_commands(spy, b"VALUE n4 %d\nSUBMIT\n" % value * 500)


def rank_in_lesson(spy, others, has_teacher):
    """Returns the place of the classmate's value, from 0 for the quickest to 4 for the slowest."""
    values = random.sample(range(10, 100), 5)
    secret = random.choice(values)
    times = collections.defaultdict(list)
    with running_server():
        teacher = start_lesson(FIVE_BOXES + ["ASK what next?"])
        classmates = [predict(f"VALUE n4 {value}") for value in [secret] + [f"word{n}" for n in range(others)]]
        if has_teacher:  # Another process reads for the teacher, so as not to disturb the spy.
            teacher.socket.setblocking(True)
            subprocess.Popen(["cat"], stdin=teacher.socket, stdout=subprocess.DEVNULL)
        teacher.close()
        for value, elapsed in spy(values):
            times[value].append(elapsed)
        for classmate in classmates:
            classmate.close()

    # Other work on the machine only adds time, so go by the lower quartile.
    return sorted(values, key=lambda value: statistics.quantiles(times[value])[0]).index(secret)


def is_no_better_than_chance(spy):
    most = 0
    for others, has_teacher in [(25, True), (25, False), (400, True)]:
        ranks = [rank_in_lesson(spy, others, has_teacher) for _ in range(LESSONS)]
        print(
            f"{spy.__name__}, {others} others, {'a' if has_teacher else 'no'} teacher:",
            f"slowest in {ranks.count(4)} and quickest in {ranks.count(0)} of {LESSONS}",
            flush=True,
        )
        most = max(most, ranks.count(4), ranks.count(0))
    return most <= MOST_BY_CHANCE


SPIES = [one_connection, fresh_connections, long_bursts, second_connection, second_greeting]
chosen = [globals()[name] for name in sys.argv[1:]] or SPIES
successful = [spy.__name__ for spy in chosen if not is_no_better_than_chance(spy)]
assert not successful, f"better than chance: {successful}"
