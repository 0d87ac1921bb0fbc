#!/usr/bin/env python3
"""Runs test/stalled_class.py's lesson with students who read a trickle, and with the largest class.

    PROGRAM=tmp/main PORT=7000 slow/worst_stalls.py
"""
import pathlib
import sys

sys.path.insert(0, str(pathlib.Path(__file__).resolve().parent.parent / "test"))
from harness import running_server
from stalled_class import all_but_one_stall

for memory_mb, seats, is_trickling in [(512, 120, True), (2048, 500, False), (2048, 500, True)]:
    with running_server(files=1024, memory_mb=memory_mb):
        all_but_one_stall(seats, is_trickling)
