#!/usr/bin/env python3
"""Adds code that would move a pin to a copy of the project, and expects `stet prove` to refuse it."""
import pathlib
import shutil
import subprocess
import sys
import tempfile

PROJECT = pathlib.Path(__file__).resolve().parent.parent

ON_RESIZE = """
task start_over {
  loop {
    await Window.wait_for(["resize"])
    for pointer in @grips.keys() { let_go(pointer) }
    %s
  }
}
"""


def prove_with(file, code):
    with tempfile.TemporaryDirectory() as folder:
        copy = pathlib.Path(folder, "project")
        shutil.copytree(PROJECT, copy, ignore=shutil.ignore_patterns(".git", "tmp", "dist"))
        with open(copy / "site/src" / file, "a") as source:
            source.write(code)
        return subprocess.run(
            ["stet", "prove"], cwd=copy, stdout=subprocess.PIPE, stderr=subprocess.STDOUT, text=True
        )


def expect_refusal(file, code, reason):
    run = prove_with(file, code)
    if run.returncode == 0 or reason not in run.stdout:
        sys.exit(f"Expected a refusal that says {reason!r} for {code}but got:\n{run.stdout}")


expect_refusal("state/line.stet", ON_RESIZE % "@board = first_board()", "board")
