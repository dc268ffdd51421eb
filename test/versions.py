#!/usr/bin/env python3
"""Runs each processor's version of the vector code, and checks that it's the one that ran.

A build has up to three versions of each `simd fn`, and picks one by what the processor says it has.
This stops test/known.stet in gdb just after it has asked, and hides some of the answer, so that one
machine can stand in for older ones. Breakpoints show which versions were entered.

It depends on the names and feature bits that Stet's runtime uses. If those change, it fails.
"""

import os
import platform
import re
import shutil
import subprocess
import sys
import tempfile

SSE, AVX2, AVX512 = 2, 3, 4
NAMES = {SSE: "SSE", AVX2: "AVX2", AVX512: "AVX-512"}

# The bits of the runtime's feature word that a processor of each level has.
FEATURES = {SSE: 0x0F, AVX2: 0xFF, AVX512: 0xFFFF}

# The functions that have to have these versions. Any others that the package has are checked too.
REQUIRED = {
    "keyhash.mix_long": {SSE, AVX2, AVX512},
    "lanes.Lanes.add_blocks": {SSE, AVX2},
    "lanes.Lanes.finish": {SSE, AVX2},
    "tally.add_digits": {SSE, AVX2},
    "tally.read_counts": {SSE, AVX2},
}
SYMBOL = re.compile(r"((?:keyhash|lanes|stream|tally)\.[\w.]+)#\w+[._]v([234])$")


def output_of(*command):
    done = subprocess.run(command, capture_output=True, text=True, timeout=300)
    if done.returncode != 0:
        sys.exit(f"{command[0]} failed:\n{done.stdout}{done.stderr}")
    return done.stdout


def skip(reason):
    print(f"skipped: {reason}")
    if "SKIP_FILE" in os.environ:
        with open(os.environ["SKIP_FILE"], "w") as file:
            file.write(reason)
    sys.exit(0)


def versions_in(program):
    """Returns the function, level and symbol of each version."""
    found = []
    for line in output_of("nm", program).splitlines():
        symbol = line.split()[-1]
        if match := SYMBOL.match(symbol):
            found.append((match[1], int(match[2]), symbol))
    return found


def run_as(level, program, versions):
    """Returns the function and level of each version that was entered."""
    steps = ["tbreak find_level", "run", "finish", f"set $rax &= {FEATURES[level]}"]
    for _, _, symbol in versions:
        steps.append(f"tbreak *'{symbol}'")
    steps += ["continue"] * (len(versions) + 1) + ['printf "exit code %d\\n", $_exitcode']
    log = output_of("gdb", "-nx", "-batch", *(f"--eval-command={step}" for step in steps), program)
    if "exit code 0\n" not in log:
        sys.exit(f"the answers are wrong with {NAMES[level]}:\n{log}")

    # The first breakpoint was the one on find_level.
    hits = [int(number) for number in re.findall(r"^Temporary breakpoint (\d+),", log, re.M)]
    return {versions[number - 2][:2] for number in hits if number > 1}


def check_level(level, program, versions):
    entered = run_as(level, program, versions)
    for function in sorted({function for function, _, _ in versions}):
        expected = max(v for name, v, _ in versions if name == function and v <= level)

        # A version that the processor can't run hands over to the next older one.
        ran = min((v for name, v in entered if name == function), default=None)
        if ran != expected:
            sys.exit(f"with {NAMES[level]}, {function} ran {NAMES.get(ran, 'no')} code")
    print(f"{NAMES[level]}: the right versions ran, and gave the known answers")


def level_of_this_machine():
    with open("/proc/cpuinfo") as file:
        flags = set(file.read().split())
    if {"avx512f", "avx512bw", "avx512vl", "avx512vbmi", "avx512_vbmi2"} <= flags:
        return AVX512
    return AVX2 if {"avx2", "bmi2"} <= flags else SSE


def main():
    if (platform.system(), platform.machine()) != ("Linux", "x86_64"):
        skip("the versions are for x86-64, and this script for Linux")
    if not (shutil.which("gdb") and shutil.which("nm")):
        skip("it needs gdb and nm")

    with tempfile.TemporaryDirectory() as folder:
        program = os.path.join(folder, "known")
        output_of("stet", "build", "test/known.stet", "-o", program)
        versions = versions_in(program)
        for function, levels in REQUIRED.items():
            for level in levels - {v for name, v, _ in versions if name == function}:
                sys.exit(f"{function} has no version for {NAMES[level]}")

        newest = level_of_this_machine()
        for level in range(SSE, newest + 1):
            check_level(level, program, versions)

    if newest < AVX512:
        skip(f"the versions up to {NAMES[newest]} passed, but this processor has no newer ones")


main()
