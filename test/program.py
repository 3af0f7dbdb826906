"""Starts the built program, for the scripts in this folder."""
import os
import subprocess
from pathlib import Path

EXAMPLES = Path(__file__).parent / "../examples"
PAGES = Path("pages")


def run(deal, paper="braille", after=(), out=PAGES):
    """Runs it on these files with the English table, and returns the run, even if that failed."""
    command = [os.environ["PROGRAM"], deal, "-b", EXAMPLES / "english.table", "-o", out]
    command += ["--paper", paper]
    for draft in after:
        command += ["--after", draft]
    # The modes of what's saved mustn't depend on who runs the tests.
    return subprocess.run(command, capture_output=True, encoding="utf-8", umask=0o022)


def run_to_success(deal, paper="braille", after=(), out=PAGES):
    """Returns what it printed."""
    finished = run(deal, paper, after, out)
    assert finished.returncode == 0, finished.stderr
    return finished.stdout


def saved_pages():
    """Returns their paths, in reading order."""
    return sorted(PAGES.iterdir())
