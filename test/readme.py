#!/usr/bin/env python3
# Runs README.md's examples against the files in example/, and checks that they print what it shows.
import os
import pathlib
import re
import subprocess
import textwrap

from harness import serve

PROJECT = pathlib.Path(__file__).resolve().parent.parent


def reply_to(path):
    file = pathlib.Path(f"example/acquirer{path}")
    return (200, file.read_text()) if file.is_file() else (404, "")


os.symlink(PROJECT / "example", "example")
os.mkdir("tmp")
serve(reply_to)

# A block of commands is followed by a block with what they print.
readme = (PROJECT / "README.md").read_text()
blocks = [textwrap.dedent(block) for block in re.findall(r"(?m)(?:^    .*\n)+", readme)]
examples = [pair for pair in zip(blocks, blocks[1:]) if "tmp/main" in pair[0]]
assert len(examples) == 3
environment = {**os.environ, "ACQUIRER_URL": f"http://127.0.0.1:{os.environ['PORT']}"}
for commands, report in examples:
    script = commands.replace("tmp/main", '"$PROGRAM"').replace(":8000", ":$PORT")
    assert subprocess.check_output(["sh", "-ec", script], env=environment, text=True) == report
