"""Starts the built server and calls it, for the scripts beside this file.

PROGRAM and PORT say what to run and where.
"""
import json
import os
import resource
import socket
import subprocess

PORT = int(os.environ["PORT"])
ADDRESS = f"127.0.0.1:{PORT}"
TOKENS = {f"user{i}": os.urandom(16).hex() for i in range(10)}
OAK = {"name": "oak", "processors": 64, "memory_gb": 512}
ELM = {"name": "elm", "processors": 16, "memory_gb": 128}


class Server:
    """Runs until the end of its `with` block."""

    def __init__(self, machines, memory=None, max_files=None):
        with open("cluster.json", "w") as file:
            json.dump({"machines": machines}, file)

        tokens = ",".join(f"{name}:{token}" for name, token in TOKENS.items())
        self.env = {**os.environ, "TOKENS": tokens}
        if memory:
            self.env["STET_MEMORY"] = memory
        self.command = [os.environ["PROGRAM"], "--listen", ADDRESS, "--cluster", "cluster.json"]
        self.max_files = max_files

    def __enter__(self):
        self.start()
        return self

    def __exit__(self, *_):
        self.kill()

    def start(self, *flags):
        def limit_files():
            resource.setrlimit(resource.RLIMIT_NOFILE, (self.max_files, self.max_files))

        self.process = subprocess.Popen(
            [*self.command, *flags],
            env=self.env,
            preexec_fn=limit_files if self.max_files else None,
            stdout=subprocess.PIPE,
        )
        first_line = self.process.stdout.readline()
        assert first_line.startswith(b"listening on "), "the server didn't start"

    def stop(self):
        self.process.terminate()
        assert self.process.wait(10) == 0, "the server didn't stop cleanly"

    def kill(self):
        self.process.kill()
        self.process.wait()

    def kill_and_restart(self):
        self.kill()
        self.start()


def connect():
    return socket.create_connection(("127.0.0.1", PORT), timeout=60)


class Busy(Exception):
    """The server turned a connection away."""


class Caller:
    def __init__(self, name):
        self.name = name
        self.socket = connect()
        self.stream = self.socket.makefile("rw")
        greeting, _ = self.ask(f"LOGIN {TOKENS[name]}")
        if greeting.startswith("ERR busy "):
            raise Busy(f"{name} was turned away")
        assert greeting == f"OK hello {name}"

    def ask(self, request):
        self.send(request)
        return self.read_reply()

    def send(self, request):
        print(request, file=self.stream, flush=True)

    def book(self, job):
        """Accepts the job's first offer, and returns the booking's number."""
        _, offers = self.ask(job)
        status, _ = self.ask(f"ACCEPT {min(offers)}")
        assert status.startswith("OK booking="), status
        return int(status.removeprefix("OK booking="))

    def close(self):
        self.stream.close()
        self.socket.close()

    def read_lines(self):
        """Returns all the lines of the next reply."""
        lines = []
        for line in self.stream:
            lines.append(line.rstrip())
            if line.startswith(("OK ", "ERR ")):
                return lines
        raise AssertionError(f"{self.name} got no reply")

    def read_reply(self):
        """Returns the reply's last line, and its offers or bookings by number."""
        *lines, status = self.read_lines()
        plans = {}
        for line in lines:
            kind, *words = line.split()
            fields = dict(word.split("=") for word in words if "=" in word)
            if kind in ("OFFER", "BOOKING", "SOONER"):
                plan = plans[int(words[0])] = {**fields, "pieces": []}
            elif kind == "CURRENT":
                plan = {"pieces": []}
            elif kind == "PIECE":
                plan["pieces"].append(fields)
        return status, plans


def check_move(caller, number, finish, sizes):
    """MOVE shows a booking of one piece with this finish and these sizes, and makes one offer."""
    caller.send(f"MOVE {number}")
    current, _, terms, *_, status = caller.read_lines()
    assert current.startswith(f"CURRENT {number} finish={finish} "), current
    assert f" sizes={sizes} " in terms, terms
    assert status == "OK offers=1", status
