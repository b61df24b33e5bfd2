"""Runs the built program, $PROGRAM."""
import os
import subprocess
import tempfile
from collections import namedtuple
from concurrent.futures import ThreadPoolExecutor
from pathlib import Path

from .patios import file_text

Output = namedtuple("Output", "exit_code report svg")


def run(patio, seconds=None):
    """The patio has to be accepted, and the exit code has to agree with the report."""
    with tempfile.TemporaryDirectory() as folder:
        plan = Path(folder, "plan.svg")
        command = [os.environ["PROGRAM"], "/dev/stdin", plan, "--seed", str(patio.seed)]
        done = subprocess.run(command, input=file_text(patio), capture_output=True, text=True, timeout=seconds)
        assert (done.returncode, done.stderr) == (int(done.stdout.startswith("UNFINISHED")), ""), done
        return Output(done.returncode, done.stdout, plan.read_bytes())


def expect(name, words, patios):
    """The report on each patio has these words."""
    print(name, flush=True)
    with ThreadPoolExecutor(4) as pool:
        for patio, output in zip(patios, pool.map(run, patios)):
            summary = output.report.split("\n\nCut ")[0]
            assert words in summary, f"{patio._replace(rows=(len(patio.rows[0]), len(patio.rows)))}\n{summary}"
