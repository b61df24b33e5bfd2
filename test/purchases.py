#!/usr/bin/env python3
"""Runs the built program, $PROGRAM, on patios that are too large for the tests in src/, and judges
what it tells the homeowner to buy."""
import os
import subprocess
from collections import namedtuple
from concurrent.futures import ThreadPoolExecutor

from pictures import grid, lay_lines

Patio = namedtuple("Patio", "seam narrowest stock rows fixed seed", defaults=[(), 1])


def report(patio):
    lines = [f"seam {patio.seam}", *([f"cut {patio.narrowest}"] if patio.narrowest else [])]
    lines += [f"slab {size} {count}" for size, count in patio.stock.items()]
    lines += [*lay_lines(patio.fixed), "outline", *patio.rows]
    command = [os.environ["PROGRAM"], "/dev/stdin", "/dev/null", "--seed", str(patio.seed)]
    run = subprocess.run(command, input="\n".join(lines), capture_output=True, text=True)
    assert (run.returncode, run.stderr) == (int(run.stdout.startswith("UNFINISHED")), ""), run
    return run.stdout


def expect(name, words, patios):
    """The report on each patio has these words."""
    print(name, flush=True)
    with ThreadPoolExecutor(4) as pool:
        for patio, text in zip(patios, pool.map(report, patios)):
            assert words in text, f"{patio._replace(rows=(len(patio.rows[0]), len(patio.rows)))}\n{text}"


def on_five_seeds(*patios):
    return [patio._replace(seed=seed) for patio in patios for seed in range(1, 6)]


pavers = dict.fromkeys(["1x1", "2x1", "2x2"], 1000)
sixes = dict.fromkeys(["6x6", "12x6", "12x12"], 400)
terrace = grid(246, 187)

expect("one large slab among small ones", "Complete", on_five_seeds(
    Patio(12, None, pavers | {"9x6": 1}, grid(60, 45), [(10, 0, 9, 6)]),
    Patio(12, None, pavers | {"9x6": 1}, grid(60, 45)),
    Patio(48, 2, sixes | {"36x24": 1}, terrace),
    Patio(48, 2, sixes | {"36x24": 0}, terrace),
    Patio(48, 2, {"6x6": 5000, "9x6": 5000, "36x24": 1}, terrace, [(105, 0, 36, 24)]),
))
