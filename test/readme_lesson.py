#!/usr/bin/env python3
"""Plays README.md's lesson on the built server, which has to send exactly the lines that it shows."""
import pathlib
import re
import socket

from harness import PORT, running_server

readme = (pathlib.Path(__file__).resolve().parent.parent / "README.md").read_text()
teachers = re.search(r'TEACHERS="(.*)"', readme)[1]
blocks = re.findall(r"^    (Teacher +)Student\n((?:    .*\n)+)", readme, re.MULTILINE)
assert blocks

with running_server(teachers=teachers):
    connections = [socket.create_connection(("127.0.0.1", PORT), timeout=60) for _ in range(2)]
    screens = [connection.makefile() for connection in connections]
    for left_heading, rows in blocks:
        for row in re.findall(r"    (.*)\n", rows):
            cells = row[: len(left_heading)].rstrip(), row[len(left_heading) :]
            for connection, screen, cell in zip(connections, screens, cells):
                if cell.startswith("> "):
                    connection.sendall(f"{cell[2:]}\n".encode())
                elif cell:
                    assert screen.readline() == f"{cell}\n", row

    for connection, screen in zip(connections, screens):
        connection.shutdown(socket.SHUT_WR)
        assert screen.read() == ""
