"""Makes a harmful edit to a copy of the project, and expects `stet prove` to refuse it."""
import pathlib
import shutil
import subprocess
import sys
import tempfile

PROJECT = pathlib.Path(__file__).resolve().parents[2]


def expect_edits_refused(edits, reason):
    """`edits` has a function from the old source to the new, for each file in site/src to change."""
    with tempfile.TemporaryDirectory() as folder:
        copy = pathlib.Path(folder, "project")
        shutil.copytree(PROJECT, copy, ignore=shutil.ignore_patterns(".git", "tmp", "test"))
        for file, edit in edits.items():
            source = copy / "site/src" / file
            source.write_text(edit(source.read_text("utf-8")), "utf-8")
        run = subprocess.run(["stet", "prove"], cwd=copy, capture_output=True, encoding="utf-8")

    said = run.stdout + run.stderr
    if run.returncode == 0 or reason not in said:
        sys.exit(f"Expected a refusal that says {reason!r} for {list(edits)}, but got:\n{said}")
