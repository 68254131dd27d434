#!/usr/bin/env python3
# Checks the rules on large notices. A character's size in Shift JIS is its width on an old Japanese
# terminal, which gives a measure that's independent of the program's.
import os
import random
import re
import subprocess
import unicodedata

WIDTH, HEIGHT = 40, 12
REVERSE, NORMAL = "\x1b[7m", "\x1b[0m"


def run_program(source, *options, width=WIDTH, height=HEIGHT):
    """Returns the lines that are printed."""
    command = [os.environ["PROGRAM"], "-w", str(width), "-H", str(height), *options]
    run = subprocess.run(command, input=source.encode(), capture_output=True, check=True, timeout=50)
    return run.stdout.decode().split("\n")[:-1]


def screens_for(source, *options):
    """Returns each screen's lines, having checked its size and number, and that no text is lost."""
    lines = run_program(source, *options)
    assert len(lines) % HEIGHT == 0

    screens = [lines[at : at + HEIGHT] for at in range(0, len(lines), HEIGHT)]
    for number, screen in enumerate(screens, 1):
        assert screen.pop().strip() == f"{number}/{len(screens)}"

    shown = [line.removeprefix(REVERSE).removesuffix(NORMAL) for screen in screens for line in screen]
    for line in shown:
        # Shift JIS has no combining dakuten, which takes no columns.
        assert len(line.replace("\u3099", "").encode("cp932")) <= WIDTH, line
    assert re.sub(r"\s", "", "".join(shown)) == re.sub(r"[\s!{}]", "", source)
    return screens


def every_jis_character_is_wide():
    wide = [
        character
        for character in map(chr, range(0x80, 0x10000))
        if len(character.encode("cp932", "ignore")) == 2 and character not in "\u3000！｛｝"
    ]
    screens = screens_for("\n".join("安" * 19 + "A" + character for character in wide), "-m", "0")
    assert sum(line != "" for screen in screens for line in screen) == 2 * len(wide)


def unicode_widths_are_followed():
    """Python's copy of Unicode 3.2 is the same in every release, and is older than the terminals."""
    data = unicodedata.ucd_3_2_0
    characters = [
        character
        for character in map(chr, range(0x21, 0x10000))
        if data.category(character)[0] in "LNPS" and character not in "!{}！｛｝\N{SOFT HYPHEN}"
    ]
    for ambiguous, wide, narrow in [("wide", "W F A", "H"), ("narrow", "W F", "H Na A")]:
        # After 39 columns, a character takes a second line just if it's wide.
        for classes, count in [(wide, 2), (narrow, 1)]:
            chosen = [c for c in characters if data.east_asian_width(c) in classes.split()]
            source = "\n".join("安" * 19 + "A" + character for character in chosen)
            output = run_program(source, "-m", "0", "--ambiguous", ambiguous)
            shown = [line for line in output if line and not re.fullmatch(r" +\d+/\d+", line)]
            assert len(shown) == count * len(chosen), (ambiguous, classes, len(shown), len(chosen))


def a_long_notice_keeps_the_rules():
    rng = random.Random(1)
    phrases = ["点検する。", "「停止」を", "{BRG-6204 ZZ}、", "80℃で", "ﾎﾞﾙﾄの", "※チェック", "（3.5MPa）"]
    lines = []
    for _ in range(20_000):
        first, second, third = ("".join(rng.choices(phrases, k=rng.randint(1, 9))) for _ in range(3))
        lines += [f"1. {first}", f"! 始{second}", f"! ・{third}終"]

    for screen in screens_for("\n".join(lines), "--highlight", "on"):
        assert re.fullmatch("(始終)*", re.sub("[^始終]", "", "".join(screen))), screen
        for line in screen:
            assert not line.removeprefix(REVERSE).lstrip().startswith(tuple("。、」）ェッ℃ﾞ")), line
            assert not line.removesuffix(NORMAL).endswith(tuple("「（※")), line
            assert line.count("B") == line.count("BRG-6204 ZZ"), line


def a_huge_paragraph_is_laid_out_in_time():
    for run in ["安", "。", "「", "A", " ", "\u3099", "\u3000 ", "{A}"]:
        screens_for("!か" + run * 500_000 + "終")


def huge_lists_and_padding_are_laid_out_in_time():
    for run in ["1,", "100，", "{ A }", "▲5"]:
        screens_for(" " * 500_000 + run * 500_000)
    screens_for("1" * 500_000 + "," + "2" * 500_000)


def a_long_list_keeps_its_numbers_whole():
    rng = random.Random(1)
    items = rng.choices(["1520", "1,200", "▲500", "10⁻³Pa", "CO₂", "500mℓ", "{L2401}"], k=200_000)
    lines = run_program("，".join(items))
    shown = [item for at, line in enumerate(lines, 1) if at % HEIGHT for item in line.split("，") if item]
    assert shown == [item.strip("{}") for item in items]


def a_long_table_keeps_its_columns():
    rng = random.Random(1)
    phrases = ["点検する。", "「停止」を", "80℃で", "ﾎﾞﾙﾄの", "※チェック", "（3.5MPa）"]
    notes = ["".join(rng.choices(phrases, k=rng.randint(0, 6))) for _ in range(50_000)]
    plan = [[f"AB-{at}", f"{rng.randint(1, 9999):,}個", note] for at, note in enumerate(notes)]
    lines = run_program("|品番|数量|備考|\n" + "\n".join("|{%s}|%s|%s|" % tuple(row) for row in plan))

    shown = []
    for top in range(0, len(lines), HEIGHT):
        heading, hyphens, *body, _ = lines[top : top + HEIGHT]
        assert (heading, hyphens) == ("品番         数量  備考", "--------  -------  " + "-" * 19)
        assert body[0].startswith("AB-"), body
        for line in (line.encode("cp932") for line in body):
            assert len(line) <= WIDTH - 2 and not line.endswith(b" "), line
            part, quantity, note = (cell.decode("cp932") for cell in (line[:10], line[10:17], line[19:]))
            if part.strip():
                shown.append([part.rstrip(), quantity.lstrip(), ""])
            shown[-1][2] += note
    assert shown == plan


def a_huge_table_is_narrowed_in_time():
    source = "|A" * 10_000 + "\n" + ("|" + "安" * 100) * 10_000
    assert "".join(run_program(source, width=65535, height=65535)).count("安") == 1_000_000


def every_title_stays_with_its_text():
    rng = random.Random(1)
    lines = []
    for _ in range(30_000):
        lines += ["■ 題" + "安" * rng.randint(0, 30)] * rng.randint(1, 2) + [""] * rng.randint(0, 1)
        mark, count = rng.choice([("", 1), ("", 9), ("! ", 5), ("! ", HEIGHT)])
        lines += [mark + "始"] + [mark + "点検する。"] * count

    for screen in screens_for("\n".join(lines)):
        assert re.fullmatch("((題安*)+始)*", re.sub("[^題安始]", "", "".join(screen))), screen


def huge_titles_are_paged_in_time():
    for lines in ["■\n", "\n", "!■\n", "!甲\n!■\n\n", "!甲\n" * 30_000 + "!■\n\n"]:
        source = "始\n■\n" + lines * (1_000_000 // lines.count("\n")) + "終"
        for height in [2, 65535]:
            assert "".join(run_program(source, width=80, height=height)).count("■") == source.count("■")


every_jis_character_is_wide()
unicode_widths_are_followed()
a_long_notice_keeps_the_rules()
a_huge_paragraph_is_laid_out_in_time()
huge_lists_and_padding_are_laid_out_in_time()
a_long_list_keeps_its_numbers_whole()
a_long_table_keeps_its_columns()
a_huge_table_is_narrowed_in_time()
every_title_stays_with_its_text()
huge_titles_are_paged_in_time()
