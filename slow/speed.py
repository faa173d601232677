#!/usr/bin/env python3
"""Opens menus with the working tree and with an earlier commit, and counts their instructions.

It fails if a menu differs, or takes over 2% more than it did. It needs git and valgrind.
"""

import argparse
import os
import shutil
import subprocess
import sys
import tempfile
from concurrent.futures import ThreadPoolExecutor
from pathlib import Path

ROOT = Path(__file__).resolve().parent.parent
SOURCE = "slow/open_menu.stet"
BASELINE = "1e0bd33"
ALLOWANCE = 0.02

# A case is the arguments for open_menu.stet, which explains them.
CHOSEN = [
    "40 60 140 1 alike 100000",
    "40 60 140 1 alike 1000",
    "195 200 140 2 alike 10000",
    "40 800 none 1 alike 100000",
    "40 60 140 none spaced 100000",
    "195 422 none 0 alike 100000",
]


def run(*command, cwd=ROOT):
    done = subprocess.run(command, cwd=cwd, capture_output=True, text=True)
    if done.returncode != 0:
        sys.exit(f"{' '.join(map(str, command))} failed:\n{done.stdout}{done.stderr}")
    return done.stdout


def build_both(commit, folder):
    """Builds today's open_menu.stet with the commit's package, and with the working tree's."""
    tree, old, new = folder / "tree", folder / "old", folder / "new"
    (tree / SOURCE).parent.mkdir(parents=True)
    run("git", "archive", "-o", folder / "tree.tar", commit)
    run("tar", "-xf", folder / "tree.tar", cwd=tree)
    shutil.copy(ROOT / SOURCE, tree / SOURCE)
    run("stet", "build", SOURCE, "-o", old, cwd=tree)
    run("stet", "build", SOURCE, "-o", new)
    return old, new


def measure(program, case):
    """Returns how many instructions the whole program takes, and what it prints."""
    with tempfile.NamedTemporaryFile("r") as counts:
        options = ["--tool=cachegrind", "--cache-sim=no", f"--cachegrind-out-file={counts.name}"]
        menu = run("valgrind", *options, program, *case.split())
        return int(counts.read().rpartition("summary:")[2]), menu


def compare(old, new, case):
    """Prints a line about the case, and says whether it passed."""
    (before, old_menu), (after, new_menu) = measure(old, case), measure(new, case)
    change = after / before - 1
    fault = " DIFFERS" if new_menu != old_menu else " SLOWER" if change > ALLOWANCE else ""
    print(f"{case:34}{before:16,}{after:16,}{change:+8.1%}{fault}\n", end="", flush=True)
    return not fault


def main():
    parser = argparse.ArgumentParser(description=__doc__)
    parser.add_argument("--against", metavar="COMMIT", default=BASELINE)
    args = parser.parse_args()

    with tempfile.TemporaryDirectory() as folder, ThreadPoolExecutor(os.cpu_count()) as pool:
        old, new = build_both(args.against, Path(folder))
        passes = list(pool.map(lambda case: compare(old, new, case), CHOSEN))

    print(f"{passes.count(False)} of {len(passes)} failed")
    return 0 if all(passes) else 1


if __name__ == "__main__":
    sys.exit(main())
