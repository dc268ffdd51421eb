#!/usr/bin/env python3
"""Runs each example in README.md.

Each `Console.print` there prints one line. If it has a comment, that's what the line has to be.
They run from a folder of this package, under its own name, since `stet add` takes a long time.
"""

import pathlib
import re
import subprocess
import sys
import tempfile

examples = re.findall(r"^```stet\n(.*?)^```$", pathlib.Path("README.md").read_text(), re.M | re.S)
if not examples:
    sys.exit("README.md has no examples")

pathlib.Path("tmp").mkdir(exist_ok=True)
with tempfile.TemporaryDirectory(dir="tmp") as folder:
    program = pathlib.Path(folder, "example.stet")
    for example in examples:
        program.write_text(example.replace("import you/keyhash", "import keyhash"))
        run = subprocess.run(["stet", "run", program], stdout=subprocess.PIPE, text=True)
        printed = run.stdout.splitlines()
        prints = [line for line in example.splitlines() if "Console.print(" in line]
        if run.returncode != 0 or len(printed) != len(prints):
            sys.exit(f"this example exited with {run.returncode} and printed {printed}:\n{example}")
        for line, found in zip(prints, printed):
            _, has_comment, expected = line.partition("  // ")
            if has_comment and found != expected:
                sys.exit(f"this line printed {found!r}:\n{line}")
