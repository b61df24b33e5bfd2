"""Runs the built program, $PROGRAM, for the scripts that judge what it tells the homeowner to buy."""
import os
import subprocess
from collections import namedtuple
from concurrent.futures import ThreadPoolExecutor

from pictures import lay_lines

Patio = namedtuple("Patio", "seam narrowest stock rows fixed seed", defaults=[(), 1])


def report(patio, plan="/dev/null"):
    """What is printed, as far as the cutting list."""
    lines = [f"seam {patio.seam}", *([f"cut {patio.narrowest}"] if patio.narrowest else [])]
    lines += [f"slab {size} {count}" for size, count in patio.stock.items()]
    lines += [*lay_lines(patio.fixed), "outline", *patio.rows]
    command = [os.environ["PROGRAM"], "/dev/stdin", plan, "--seed", str(patio.seed)]
    run = subprocess.run(command, input="\n".join(lines), capture_output=True, text=True)
    assert (run.returncode, run.stderr) == (int(run.stdout.startswith("UNFINISHED")), ""), run
    return run.stdout.split("\n\nCut ")[0]


def expect(name, words, patios):
    """The report on each patio has these words."""
    print(name, flush=True)
    with ThreadPoolExecutor(4) as pool:
        for patio, text in zip(patios, pool.map(report, patios)):
            assert words in text, f"{patio._replace(rows=(len(patio.rows[0]), len(patio.rows)))}\n{text}"


def on_five_seeds(*patios):
    return [patio._replace(seed=seed) for patio in patios for seed in range(1, 6)]


def pack(count):
    return dict.fromkeys(["12x12", "24x12", "24x24", "36x24"], count)
