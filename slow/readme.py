#!/usr/bin/env python3
"""Runs the rehearsal in README.md against the built server, in just over a minute.

Run this in an empty folder, with the built program's path in PROGRAM and a free port in PORT.
"""
import json
import os
import subprocess
import sys
import textwrap
from pathlib import Path

project = Path(__file__).resolve().parent.parent
sys.path.append(str(project / "test"))
from served import start

readme = (project / "README.md").read_text()
rehearsal = textwrap.dedent(readme[readme.index("    api() {"):readme.index("## How to play")])

server = start()
try:
    script = rehearsal.replace(":8080", ":" + os.environ["PORT"])
    printed = subprocess.run(["bash", "-eo", "pipefail", "-c", script], stdout=subprocess.PIPE, check=True, timeout=120)
    replies = [json.loads(line) for line in printed.stdout.splitlines() if line]
    assert not any("error" in reply for reply in replies), replies
    verdict, solution, standings = replies[-3:]
    assert verdict["correct"] and len(solution["chain"]) == 7
    assert [(row["rank"], row["team"], row["links"]) for row in standings["standings"]] == [(1, "Owls", 7)]
    print(standings)
finally:
    server.kill()
    server.wait()
