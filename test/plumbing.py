"""Starts $PROGRAM and Chromium for the scripts here. It knows none of the planner's rules, and shares
nothing with the program. It has no #! line, so it isn't run as a test."""
import os
import shutil
import subprocess
import sys
from pathlib import Path


def run_planner(lines, *options):
    """Writes these lines as planner.txt, and runs the program on it, into the folder pages."""
    Path("planner.txt").write_text("\n".join(lines))
    command = [os.environ["PROGRAM"], "planner.txt", "--out", "pages", *options]
    return subprocess.run(command, capture_output=True, text=True)


def make_pages(lines):
    """Does the same, for a planner that has to be accepted."""
    run = run_planner(lines)
    assert run.returncode == 0, (run.returncode, run.stderr)
    return run


def run_chromium(*arguments):
    """Returns what it prints."""
    command = ["chromium", "--headless", "--no-sandbox", "--user-data-dir=profile", *arguments]
    return subprocess.run(command, check=True, capture_output=True, timeout=120).stdout.decode()


def has_font(family):
    return shutil.which("fc-list") and subprocess.run(["fc-list", "-q", family]).returncode == 0


def skip_without_chromium(fonts=()):
    """Ends the script as skipped if this machine lacks Chromium, or one of these fonts."""
    if not (shutil.which("chromium") and all(map(has_font, fonts))):
        Path(os.environ["SKIP_FILE"]).write_text("it needs " + ", ".join(["chromium", *fonts]))
        sys.exit()
