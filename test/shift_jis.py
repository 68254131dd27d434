#!/usr/bin/env python3
# Runs README.md's command for a Shift JIS terminal, exactly as it's given there. It must send the
# whole screen, or else send nothing and fail.
import os
import re
import subprocess
from pathlib import Path

README = (Path(__file__).resolve().parent.parent / "README.md").read_text(encoding="utf-8")
[COMMAND] = re.findall(r"^For a Shift JIS terminal:\n\n((?:    .*\n)+)", README, re.MULTILINE)

# The files that the command names, which are made in this script's empty folder.
PROGRAM, NOTICE = Path("tmp/notices"), Path("examples/night-shift.txt")


def run_command():
    return subprocess.run(["sh", "-c", COMMAND], capture_output=True, timeout=50)


def expect_screen(*rows):
    screen = "\n".join([*rows, *[""] * (23 - len(rows)), " " * 38 + "1/1"])
    run = run_command()
    assert run.returncode == 0 and run.stdout == screen.encode("cp932"), run


def expect_nothing():
    run = run_command()
    assert run.returncode != 0 and run.stdout == b"", run


def warning(row):
    return f"\x1b[7m{row}\x1b[0m"


def write_notice(*lines):
    NOTICE.write_text("".join(f"{line}\n" for line in lines), encoding="utf-8")


def a_warning_is_sent_only_if_it_converts():
    write_notice("連絡", "! 高温注意")
    expect_screen("連絡", warning("高温注意"))
    write_notice("連絡", "! ⚠ 高温注意")
    expect_nothing()


PROGRAM.parent.mkdir()
PROGRAM.symlink_to(os.environ["PROGRAM"])
NOTICE.parent.mkdir()

a_warning_is_sent_only_if_it_converts()
