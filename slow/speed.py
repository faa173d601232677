#!/usr/bin/env python3
"""Opens menus with the working tree and with an earlier commit, and counts their instructions.

It fails if a menu differs, or takes over 2% more than it did. It needs git and valgrind.
"""

import argparse
import os
import random
import shutil
import subprocess
import sys
import tempfile
from concurrent.futures import ThreadPoolExecutor
from itertools import product
from pathlib import Path

ROOT = Path(__file__).resolve().parent.parent
SOURCE = "slow/open_menu.stet"
BASELINE = "1e0bd33"
ALLOWANCE = 0.02

# A case is the arguments for open_menu.stet, which explains them.
CHOSEN = [
    "390 844 40 60 140 1 alike 100000",
    "390 844 40 60 140 1 alike 1000",
    "390 844 195 200 140 2 alike 10000",
    "390 844 40 800 none 1 alike 100000",
    "390 844 40 60 140 none spaced 100000",
    "390 844 195 422 none 0 alike 100000",
]

# A phone, a screen where few labels fit, and two that are just one label thick.
SCREENS = [(390, 844), (200, 200), (800, 28), (64, 800)]

# The lengths to draw for each kind of list. A long tapered one takes minutes under valgrind.
COUNTS = {
    "alike": [8, 16, 200, 30_000],
    "large": [8, 30_000],
    "spaced": [4, 8, 16, 60, 30_000],
    "widths": [8, 16, 200, 30_000],
    "random": [8, 16, 60, 30_000],
    "tapered": [16, 200],
}


def all_over_the_phone():
    """Yields a long submenu under each parent at 16 points, with and without a hand."""
    places = product([40, 130, 195, 350], [60, 200, 422, 800], ["none", 140], range(4))
    for x, y, hand, parent in places:
        yield f"390 844 {x} {y} {hand} {parent} alike 10000"


def drawn(seed):
    """Yields every kind and length of list on each screen and level, with and without a hand.

    Which of the search's tests rules an item out depends on where the edges and the hand are, so
    those are drawn afresh for each case.
    """
    rng = random.Random(seed)
    for (width, height), kind in product(SCREENS, COUNTS):
        for count, has_hand, has_parent in product(COUNTS[kind], [False, True], [False, True]):
            # Half a label from each edge is the center line of a screen that's one label thick.
            x, y = rng.randint(32, width - 32), rng.randint(14, height - 14)
            hand = rng.randrange(360) if has_hand else "none"
            parent = rng.randrange(4) if has_parent else "none"
            yield f"{width} {height} {x} {y} {hand} {parent} {kind} {count}"


def run(*command, cwd=ROOT):
    done = subprocess.run(command, cwd=cwd, capture_output=True, text=True)
    if done.returncode != 0:
        sys.exit(f"{' '.join(map(str, command))} failed:\n{done.stdout}{done.stderr}")
    return done.stdout


def build_both(commit, folder):
    """Builds today's open_menu.stet with the commit's package, and with the working tree's."""
    tree, old, new = folder / "tree", folder / "old", folder / "new"
    (tree / SOURCE).parent.mkdir(parents=True)
    run("git", "archive", "-o", folder / "tree.tar", commit)
    run("tar", "-xf", folder / "tree.tar", cwd=tree)
    shutil.copy(ROOT / SOURCE, tree / SOURCE)
    run("stet", "build", SOURCE, "-o", old, cwd=tree)
    run("stet", "build", SOURCE, "-o", new)
    return old, new


def measure(program, case):
    """Returns how many instructions the whole program takes, and what it prints."""
    with tempfile.NamedTemporaryFile("r") as counts:
        options = ["--tool=cachegrind", "--cache-sim=no", f"--cachegrind-out-file={counts.name}"]
        menu = run("valgrind", *options, program, *case.split())
        return int(counts.read().rpartition("summary:")[2]), menu


def compare(old, new, case):
    """Prints a line about the case, and says whether it passed."""
    (before, old_menu), (after, new_menu) = measure(old, case), measure(new, case)
    change = after / before - 1
    fault = " DIFFERS" if new_menu != old_menu else " SLOWER" if change > ALLOWANCE else ""
    print(f"{case:42}{before:16,}{after:16,}{change:+8.1%}{fault}\n", end="", flush=True)
    return not fault


def main():
    parser = argparse.ArgumentParser(description=__doc__)
    parser.add_argument("--against", metavar="COMMIT", default=BASELINE)
    parser.add_argument("--seed", type=int, default=1, help="draws other cases")
    parser.add_argument("cases", nargs="*", help=f'just these, such as "{CHOSEN[0]}"')
    args = parser.parse_args()
    cases = args.cases or [*CHOSEN, *all_over_the_phone(), *drawn(args.seed)]

    with tempfile.TemporaryDirectory() as folder, ThreadPoolExecutor(os.cpu_count()) as pool:
        old, new = build_both(args.against, Path(folder))
        passes = list(pool.map(lambda case: compare(old, new, case), cases))

    print(f"{passes.count(False)} of {len(passes)} failed")
    return 0 if all(passes) else 1


if __name__ == "__main__":
    sys.exit(main())
