#!/usr/bin/env python3
"""Starts the built server in ways that can't work, and checks how it exits."""
import os
import subprocess

from harness import PORT, TOKEN, Client, running_server

LISTEN = ["--listen", f"127.0.0.1:{PORT}"]


def exit_code(teachers, arguments):
    """The server mustn't say that it's listening, or print anything else on standard output."""
    settings = {name: value for name, value in os.environ.items() if name != "TEACHERS"}
    if teachers is not None:
        settings["TEACHERS"] = teachers
    server = subprocess.run([os.environ["PROGRAM"], *arguments], env=settings, stdout=subprocess.PIPE, timeout=60)
    assert server.stdout == b""
    return server.returncode


assert exit_code(None, LISTEN) == 2
assert exit_code("t:first, correct horse battery", LISTEN) == 2
assert exit_code(f"t:{TOKEN}", []) == 2

with running_server():
    assert exit_code(f"t:{TOKEN}", LISTEN) == 1
    Client("JOIN").run(["SHOW"])
