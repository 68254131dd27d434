#!/usr/bin/env python3
# Runs README.md's command for a Shift JIS terminal, exactly as it's given there. It must send the
# whole screen, or else send nothing and fail.
import os
import re
import subprocess
from pathlib import Path

README = (Path(__file__).resolve().parent.parent / "README.md").read_text(encoding="utf-8")
[COMMAND] = re.findall(r"^For a Shift JIS terminal:\n\n((?:    .*\n)+)", README, re.MULTILINE)

# The files that the command names, which are made in this script's empty folder.
PROGRAM, NOTICE = Path("tmp/notices"), Path("examples/night-shift.txt")


def run_command():
    return subprocess.run(["sh", "-c", COMMAND], capture_output=True, timeout=50)


def expect_screen(*rows):
    screen = "\n".join([*rows, *[""] * (23 - len(rows)), " " * 38 + "1/1"])
    run = run_command()
    assert run.returncode == 0 and run.stdout == screen.encode("cp932"), run


def expect_nothing():
    run = run_command()
    assert run.returncode != 0 and run.stdout == b"", run


def warning(row):
    return f"\x1b[7m{row}\x1b[0m"


def write_notice(*lines):
    NOTICE.write_text("".join(f"{line}\n" for line in lines), encoding="utf-8")


def a_warning_is_sent_only_if_it_converts():
    write_notice("連絡", "! 高温注意")
    expect_screen("連絡", warning("高温注意"))
    write_notice("連絡", "! ⚠ 高温注意")
    expect_nothing()


def nothing_is_sent_wherever_conversion_stops():
    for lacking in ["⚠", "か\u3099", "葛\U000e0100", "é", "𠮷"]:
        for at in range(23):
            write_notice(*["連絡"] * at, lacking, *["! 高温"] * (22 - at))
            expect_nothing()


def the_command_fails_whenever_the_program_does():
    # A mistake, a part number that's too wide, and a notice with no first screen.
    for line in ["! {A", "! {" + "A" * 80 + "}", ""]:
        write_notice(line)
        expect_nothing()

    NOTICE.unlink()
    expect_nothing()


def every_byte_passes_through_the_shell():
    # A shell could misread these, and the second bytes of some kanji, such as 表's backslash.
    ascii_row = r"""  100%s  \c \n $HOME `true` * 'A' "B" ﾎﾞﾙﾄ"""
    codes = [bytes([first, 0x9F]) for first in [*range(0x82, 0x85), *range(0x88, 0xA0)]]
    codes += [bytes([0x95, second]) for second in range(0x40, 0xFD) if second != 0x7F]
    text = b"".join(codes).decode("cp932")
    rows = [ascii_row, *(text[at : at + 30] + "。" for at in range(0, len(text), 30))]
    write_notice(*rows)
    expect_screen(*rows)


PROGRAM.parent.mkdir()
PROGRAM.symlink_to(os.environ["PROGRAM"])
NOTICE.parent.mkdir()

a_warning_is_sent_only_if_it_converts()
nothing_is_sent_wherever_conversion_stops()
the_command_fails_whenever_the_program_does()
every_byte_passes_through_the_shell()
