"""Starts the built server and calls it, for the scripts beside this file.

PROGRAM and PORT say what to run and where.
"""
import json
import os
import socket
import subprocess

PORT = int(os.environ["PORT"])
TOKENS = {f"user{i}": os.urandom(16).hex() for i in range(10)}


def start_server(machines):
    with open("cluster.json", "w") as file:
        json.dump({"machines": machines}, file)

    server = subprocess.Popen(
        [os.environ["PROGRAM"], "--listen", f"127.0.0.1:{PORT}", "--cluster", "cluster.json"],
        env={**os.environ, "TOKENS": ",".join(f"{name}:{token}" for name, token in TOKENS.items())},
        stdout=subprocess.PIPE,
    )
    assert server.stdout.readline().startswith(b"listening on "), "the server didn't start"
    return server


class Caller:
    def __init__(self, name):
        self.name = name
        self.stream = socket.create_connection(("127.0.0.1", PORT), timeout=60).makefile("rw")
        assert self.ask(f"LOGIN {TOKENS[name]}")[0] == f"OK hello {name}"

    def ask(self, request):
        """Returns the reply's last line, and its offers or bookings by number."""
        print(request, file=self.stream, flush=True)
        plans = {}
        for line in self.stream:
            kind, *words = line.split()
            if kind in ("OK", "ERR"):
                return line.strip(), plans
            fields = dict(word.split("=") for word in words if "=" in word)
            if kind in ("OFFER", "BOOKING"):
                plan = plans[int(words[0])] = {**fields, "pieces": []}
            elif kind == "PIECE":
                plan["pieces"].append(fields)
        raise AssertionError(f"no reply to {request}")
