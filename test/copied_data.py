#!/usr/bin/env python3
"""Runs the built server on a copy of its data folder, made as README.md says."""
import shutil
import subprocess

from lab import ELM, OAK, Caller, Server, check_move


def main():
    with Server([OAK, ELM]) as server:
        caller = Caller("user0")
        assert caller.book("JOB memory=100G sizes=64:4h after=2030-03-01T00:00Z") == 1
        assert caller.ask("EXTEND 1 30m")[0] == "OK extended=1"
        server.stop()

        server.env["DATA_THERE"] = "1"
        refused = subprocess.run([*server.command, "--data", "nowhere"], env=server.env, timeout=30)
        assert refused.returncode == 2, "a wrong folder has to be refused"

        shutil.copytree("data", "copy")
        shutil.rmtree("data")
        server.start("--data", "copy")
        check_move(Caller("user0"), 1, "2030-03-01T04:30Z", "64:4h30m")


main()
