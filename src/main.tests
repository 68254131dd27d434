// These tests run the real main on a simulated machine.
import server/scenarios { CommandResult, run_command, start_command, write_file }

fn with_tool(scene: fn()) {
  scenarios.run(main, autostart: false, files: [("notice", "点検する。以上")], scene)
}

fn refusal(message: Str) -> CommandResult {
  CommandResult { exit_code: 1, stderr: "notices: {message}\n" }
}

// The lines in reverse video, each with its newline.
fn highlighted(lines: [Str]) -> Text { lines.map(line => "\u{1b}[7m{line}\u{1b}[0m\n").join("") }

test "a terminal has 80 columns and 24 rows, unless the user says otherwise" with scenarios {
  with_tool(() => {
    line = "A".repeat(78)
    expect run_command("", input: "{line}B").stdout
      == "{line}\nB" + "\n".repeat(22) + " ".repeat(38) + "1/1\n"
  })
}

test "the margin decides between hanging and pushing down" with scenarios {
  with_tool(() => {
    expect run_command("notice -w 10 -H 3")
      == CommandResult { stdout: "点検する。\n以上\n   1/1\n" }
    expect run_command("notice -w 8 -H 3 -m 0")
      == CommandResult { stdout: "点検す\nる。以上\n  1/1\n" }
  })
}

test "a closing angle bracket hangs in the margin" with scenarios {
  with_tool(() => {
    expect run_command("-w 24 -H 3", input: "乾燥炉の扉は＜高温注意＞です。\n")
      == CommandResult { stdout: "乾燥炉の扉は＜高温注意＞\nです。\n          1/1\n" }
  })
}

test "an opening angle bracket doesn't end a line" with scenarios {
  with_tool(() => {
    input = "乾燥炉の扉は＜高温注意＞です。\n乾燥炉の扉は≪高温注意≫です。\n"
    first = "乾燥炉の扉は\n＜高温注意＞で\nす。\n乾燥炉の扉は\n      1/2\n"
    second = "≪高温注意≫で\nす。\n\n\n      2/2\n"
    expect run_command("-w 16 -H 5", input) == CommandResult { stdout: first + second }
  })
}

test "with no margin, ≫ and ＞ push text down, even where ＞ means greater" with scenarios {
  with_tool(() => {
    input = "乾燥炉の扉は≪高温注意≫です。\n乾燥炉の出口の表面温度＞60℃\n"
    stdout = "乾燥炉の扉は≪高温注\n意≫です。\n乾燥炉の出口の表面温\n度＞60℃\n         1/1\n"
    expect run_command("-w 22 -H 5 -m 0", input) == CommandResult { stdout }
  })
}

test "a list breaks after a comma, and not inside a number" with scenarios {
  with_tool(() => {
    input = """
      測定値は1200，1350，1480，1520，1610です。
      本日の生産の数は12,000個
      90，100，200，300，400，500
      OvenTemperature：1200℃

      """
    stdout = """
      測定値は1200，1350，
      1480，1520，1610です。
      本日の生産の数は
      12,000個
      90，100，200，300，
      400，500
      OvenTemperature：
      1200℃
               1/1

      """
    expect run_command("-w 22 -H 9", input) == CommandResult { stdout }
  })
}

test "a list of part numbers wraps in its cell" with scenarios {
  with_tool(() => {
    input = "|品番|ロット|\n|AB-12|\{L2401}，\{L2402}，\{L2403}，\{L2404}，\{L2405}|\n"
    stdout = """
      品番   ロット
      -----  -------------------------------
      AB-12  L2401，L2402，L2403，L2404，
             L2405

                        1/1

      """
    expect run_command("-w 40 -H 6", input) == CommandResult { stdout }
  })
}

test "a number keeps its exponent, sign and unit, and a word its apostrophe" with scenarios {
  with_tool(() => {
    input = """
      炉内の圧力は必ず10⁵Pa以下に保つ。
      炉の真空度は必ず10⁻³Pa以下
      作業する部屋内のCO₂濃度
      洗浄用の液体は500mℓ入れる
      交換する部品はAB\u{2011}1234です
      Night shift, don’t touch
      本日の計画との差▲500個

      """
    stdout = """
      炉内の圧力は必ず
      10⁵Pa以下に保つ。
      炉の真空度は必ず
      10⁻³Pa以下
      作業する部屋内の
      CO₂濃度
      洗浄用の液体は
      500mℓ入れる
      交換する部品は
      AB\u{2011}1234です
      Night shift,
      don’t touch
      本日の計画との差
      ▲500個
              1/1

      """
    expect run_command("-w 20 -H 15", input) == CommandResult { stdout }
  })
}

test "ambiguous characters are wide unless the user says otherwise" with scenarios {
  with_tool(() => {
    expect run_command("-w 6 -H 3", input: "○→×").stdout == "○→\n×\n 1/1\n"
    expect run_command("- -w 6 -H 3 --ambiguous narrow", input: "○→×").stdout == "○→×\n\n 1/1\n"
  })
}

test "narrow ambiguous characters leave room for more text" with scenarios {
  with_tool(() => {
    expect run_command("-w 12 -H 3 --ambiguous narrow", input: "※①→②の順に点検\n")
      == CommandResult { stdout: "※①→②の順に\n点検\n    1/1\n" }
  })
}

test "a file from Windows is printed with its separate dakuten" with scenarios {
  with_tool(() => {
    expect run_command("-w 14 -H 4", input: "\u{feff}連絡\r\nA\tB\r\nカ\u{3099}スを止める。\r\n")
      == CommandResult { stdout: "連絡\nA B\nカ\u{3099}スを止める。\n     1/1\n" }
  })
}

test "an emoji selector takes no columns" with scenarios {
  with_tool(() => {
    expect run_command("-w 8 -H 2 -m 0", input: "\{⛔\u{fe0f}停止⛔\u{fe0f}}")
      == CommandResult { stdout: "⛔停止⛔\n  1/1\n" }
  })
}

test "a half-width dakuten stays with a kana that's in braces" with scenarios {
  with_tool(() => {
    expect run_command("-w 6 -H 3", input: "赤\{ﾀｸ}ﾞ").stdout == "赤\nﾀｸﾞ\n 1/1\n"
  })
}

test "every screen fills the terminal and ends with its number" with scenarios {
  with_tool(() => {
    expect run_command("-w 7 -H 3", input: "甲\n乙\n丙\n").stdout == "甲\n乙\n  1/2\n丙\n\n  2/2\n"
    expect run_command("", input: " \n") == CommandResult {}
  })
}

test "one screen can be printed alone, without scrolling the terminal" with scenarios {
  with_tool(() => {
    input = "甲\n乙\n丙\n"
    expect run_command("-w 7 -H 3 -s 1", input) == CommandResult { stdout: "甲\n乙\n  1/2" }
    expect run_command("-w 7 -H 3 -s 2", input) == CommandResult { stdout: "丙\n\n  2/2" }
    for number in [0, 3] {
      expect run_command("-H 3 -s {number}", input) == CommandResult {
        exit_code: 2,
        stderr: "notices: there's no screen {number}: the notice has 2\n",
      }
    }
  })
}

test "a screen of a file can be chosen, up to its last" with scenarios {
  with_tool(() => {
    write_file("notice.txt", "連絡\n点検済み\n! 高温注意\n! 火気厳禁\n")
    expect run_command("notice.txt -w 20 -H 4 -s 2")
      == CommandResult { stdout: "高温注意\n火気厳禁\n\n        2/2" }
    expect run_command("notice.txt -w 20 -H 4 -s 3")
      == CommandResult { exit_code: 2, stderr: "notices: there's no screen 3: the notice has 2\n" }
  })
}

test "a warning moves to the next screen whole, and its mark takes no columns" with scenarios {
  with_tool(() => {
    expect run_command("-w 6 -H 3", input: "連絡\n! 火気厳禁").stdout
      == "連絡\n\n 1/2\n火気\n厳禁\n 2/2\n"
  })
}

test "a step that's marked as a warning moves to the next screen whole" with scenarios {
  with_tool(() => {
    input = "1. 電源を切る。\n2. 扉を開ける。\n3. ! 炉内は高温です。素手で触れないこと。\n"
    first = "1. 電源を切る。\n2. 扉を開ける。\n\n          1/2\n"
    second = "3. 炉内は高温です。素\n   手で触れないこと。\n\n          2/2\n"
    expect run_command("-w 24 -H 4", input) == CommandResult { stdout: first + second }
  })
}

test "neighboring lines are one warning, wherever their marks stand" with scenarios {
  with_tool(() => {
    input =
      "連絡\n点検済み\n! 【警告】\n  - ! 高温\n②！！\u{3000}手袋を着用\n! 3. ! 換気する\n以上\n"
    warning = highlighted(["【警告】", "  ・高温", "②手袋を着用", "3. 換気する"])
    stdout = "連絡\n点検済み\n\n\n\n          1/2\n{warning}以上\n          2/2\n"
    expect run_command("-w 24 -H 6 --highlight on", input) == CommandResult { stdout }
  })
}

test "an item's exclamation mark is text if it's escaped or comes later" with scenarios {
  with_tool(() => {
    input = "1. \\! は警告の印\n- 止まれ! 確認\n・！油漏れ\n"
    stdout = "1. ! は警告の印\n・止まれ! 確認\n{highlighted(["・油漏れ"])}          1/1\n"
    expect run_command("-w 24 -H 4 --highlight on", input) == CommandResult { stdout }
  })
}

test "a mark that wouldn't make its line a warning refuses the notice" with scenarios {
  with_tool(() => {
    advice = `put the ! first for a warning, or write \! to print it`
    for start in ["(1)", "■", "1)", "1-1.", "㉑", "･"] {
      input = "連絡\n点検済み\n{start} ! 炉内は高温です。素手で触れないこと。\n"
      expect run_command("-w 24 -H 4", input) == refusal("line 3: {advice}")
    }

    expect run_command("-w 24 -H 4", input: "連絡\n■！安全\n手袋を着用\n")
      == refusal("line 2: {advice}")
  })
}

test "any other exclamation mark is still printed" with scenarios {
  with_tool(() => {
    input = "! (1) 高温注意\n(2) \\! は警告の印\n100%！\n(a) ! 確認\n\{(!)}は注意の印\n|1|! 注意|\n"
    stdout = highlighted(["(1) 高温注意"])
      + "(2) ! は警告の印\n100%！\n(a) ! 確認\n(!)は注意の印\n1  ! 注意\n-  ------\n\n          1/1\n"
    expect run_command("-w 24 -H 9 --highlight on", input) == CommandResult { stdout }
  })
}

test "an invisible character doesn't hide a warning's mark" with scenarios {
  with_tool(() => {
    for hidden in ["\u{200b}", " \u{feff}", "\u{feff}\u{feff}", "\u{e0100}", "\u{ad}"] {
      expect run_command("-w 10 -H 3", input: "連絡\n! 高温\n{hidden}! 注意").stdout
        == "連絡\n\n   1/2\n高温\n注意\n   2/2\n"
    }
  })
}

test "warnings are in reverse video on a terminal, or on request" with scenarios {
  with_tool(() => {
    input = "連絡\n!火気厳禁"
    plain = "連絡\n火気\n厳禁\n 1/1\n"
    bright = "連絡\n{highlighted(["火気", "厳禁"])} 1/1\n"
    expect run_command("-w 6 -H 4", input).stdout == plain
    expect run_command("-w 6 -H 4", input, has_terminal: true).stdout == bright
    expect run_command("-w 6 -H 4 --highlight on", input).stdout == bright
    expect run_command("-w 6 -H 4 --highlight off", input, has_terminal: true).stdout == plain
  })
}

test "a sign that Shift JIS lacks is printed in UTF-8" with scenarios {
  with_tool(() => {
    expect run_command("-w 24 -H 3 --highlight on", input: "連絡\n! ⚠ 高温注意\n")
      == CommandResult { stdout: "連絡\n{highlighted(["⚠ 高温注意"])}          1/1\n" }
  })
}

test "a full-width yen sign is kept before a hyphen, where a backslash isn't" with scenarios {
  with_tool(() => {
    expect run_command("-w 9 -H 3", input: "￥-500\n\\-500").stdout == "￥-500\n-500\n   1/1\n"
  })
}

test "an indent is dropped for a first word that begins with punctuation too" with scenarios {
  with_tool(() => {
    expect run_command("-w 8 -H 3 -m 0", input: "      .5mm").stdout == ".5mm\n\n  1/1\n"
    expect run_command("-w 8 -H 3 -m 0", input: "      ……あ").stdout == "……あ\n\n  1/1\n"
    expect run_command("-w 8 -H 3 -m 0", input: "      \{.5}。").stdout == ".5。\n\n  1/1\n"
  })
}

test "a list item's lines start under its text" with scenarios {
  with_tool(() => {
    expect run_command("-w 11 -H 6", input: "1. 油圧を見る\n  - 朝と夕方。\n2.").stdout
      == "1. 油圧を\n   見る\n  ・朝と\n    夕方。\n2.\n    1/1\n"
  })
}

test "a space keeps a step's number from joining a quantity" with scenarios {
  with_tool(() => {
    input =
      "2.! 5MPa以下に保ってから開ける。\n３．！５分待つ。\n4.\{5MPa}を確認\n5.!高温\n2.5MPaです。\n"
    stdout = highlighted(["2. 5MPa以下に保っ", "   てから開ける。", "３． ５分待つ。"])
      + "4. 5MPaを確認\n{highlighted(["5.高温"])}2.5MPaです。\n\n        1/1\n"
    expect run_command("-w 20 -H 8 --highlight on", input) == CommandResult { stdout }
  })
}

test "a circled number gains no space, and two backslashes print as one" with scenarios {
  with_tool(() => {
    input = ["①! 5分待つ。", `保存先は\\fs01\日報`, `保存先は\\\\fs01\日報`, `￥-500と\-500`, ""]
    plain = [`保存先は\fs01\日報`, `保存先は\\fs01\日報`, "￥-500と-500", "          1/1", ""]
    expect run_command("-w 24 -H 5 --highlight on", input: input.join("\n"))
      == CommandResult { stdout: highlighted(["①5分待つ。"]) + plain.join("\n") }
  })
}

test "a space inside a brace keeps a part number from joining a quantity" with scenarios {
  with_tool(() => {
    input = """
      \{AB-12 }3個を交換
      \{ C-7 }\{8 }
      本日の交換品\{AB-12 }3個
      |品番|数|
      |\{ D-1 }2|5\{ E }|

      """
    stdout = """
      AB-12 3個を交換
      C-7 8
      本日の交換品AB-12
      3個
      品番    数
      -----  ---
      D-1 2  5 E
              1/1

      """
    expect run_command("-w 20 -H 8", input) == CommandResult { stdout }
  })
}

test "an invisible character doesn't part a bullet from its text" with scenarios {
  with_tool(() => {
    for hidden in ["\u{200b}", "\u{e0100}"] {
      expect run_command("-w 10 -H 3", input: "- {hidden}ABCDEFGH").stdout
        == "・ABCDEF\n  GH\n   1/1\n"
      expect run_command("-w 5 -H 2 -m 4", input: "- {hidden}。").stdout == "・。\n 1/1\n"
    }

    expect run_command("-w 3", input: "- \u{3099}・")
      == refusal("line 1: the list's indent leaves no room for text")
  })
}

test "a table's columns line up under its heading, with no spaces at the end" with scenarios {
  with_tool(() => {
    expect run_command("-w 20 -H 5", input: "| 品番 || 備考 |\n|\{AB-1234}||至急\n|C|||").stdout
      == "品番        備考\n-------  -  ----\nAB-1234     至急\nC\n        1/1\n"
  })
}

test "a column of quantities is aligned right, and one of part numbers isn't" with scenarios {
  with_tool(() => {
    input = """
      | 品番 | 数量 | 備考 |
      | \{AB-1234} | 1,200個 | 午前中に出荷 |
        ｜\{6204|Z}｜８０個｜｜
      |\{608 ZZ}|未定|- A\\|B

      """
    stdout = """
      品番        数量  備考
      -------  -------  ------------
      AB-1234  1,200個  午前中に出荷
      6204|Z    ８０個
      608 ZZ      未定  - A|B
                        1/1

      """
    expect run_command("-w 40 -H 6", input) == CommandResult { stdout }
  })
}

test "every line of a wrapped cell is aligned right with its column" with scenarios {
  with_tool(() => {
    expect run_command("-w 8 -H 6", input: "|出荷数量|\n|1,200個|").stdout
      == "出荷数\n    量\n------\n 1,200\n    個\n  1/1\n"
  })
}

test "a wide table's columns are narrowed, and its cells wrap with nothing hanging" with scenarios {
  with_tool(() => {
    input = """
      |品番|作業|確認|
      |\{AB-12 X}|油を補給する。|圧力は3.5MPaです。|
      |\{C-7}|「停止」を押す|済|

      """
    stdout = """
      品番     作業      確認
      -------  --------  -------
      AB-12 X  油を補給  圧力は
               する。    3.5MPa
                         です。
      C-7      「停止」  済
               を押す

                  1/1

      """
    expect run_command("-w 28 -H 9", input) == CommandResult { stdout }
  })
}

test "a heading moves to the next screen whole" with scenarios {
  with_tool(() => {
    expect run_command("-w 6 -H 4", input: "連絡\n|出荷数|").stdout
      == "連絡\n\n\n 1/2\n出荷\n数\n----\n 2/2\n"
  })
}

test "a heading moves with the row below it, and is repeated on later screens" with scenarios {
  with_tool(() => {
    plan = "|品番|備考|\n|A-1|至急|\n|B-2|通常|\n|C-3|検査のあとで出荷|\n|D-4|保留|\n"
    heading = "品番  備考\n----  ------------\n"
    stdout = "夜勤へ\n点検済み\n生産計画\n\n\n        1/4\n"
      + "{heading}A-1   至急\nB-2   通常\n\n        2/4\n"
      + "{heading}C-3   検査のあとで\n      出荷\nD-4   保留\n        3/4\n"
      + "以上\n\n\n\n\n        4/4\n"
    expect run_command("-w 20 -H 6", input: "夜勤へ\n点検済み\n生産計画\n{plan}以上\n")
      == CommandResult { stdout }
  })
}

test "a marked row joins the warning after its table" with scenarios {
  with_tool(() => {
    input = "|設備|温度|\n|洗浄機|40℃|\n|冷却槽|5℃|\n! |乾燥炉|200℃|\n! 触れないこと。\n以上\n"
    heading = "設備     温度\n------  -----\n"
    warning = highlighted(["乾燥炉  200℃", "触れないこと。"])
    stdout = "{heading}洗浄機   40℃\n冷却槽    5℃\n\n        1/2\n"
      + "{heading}{warning}以上\n        2/2\n"
    expect run_command("-w 20 -H 6 --highlight on", input) == CommandResult { stdout }
  })
}

test "a warning's line between two rows starts a new table" with scenarios {
  with_tool(() => {
    stdout = "品番  数量\n----  ----\nA        5\n高温注意\nB  6\n-  -\n        1/1\n"
    expect run_command("-w 20 -H 7", input: "|品番|数量|\n|A|5|\n! 高温注意\n|B|6|\n")
      == CommandResult { stdout }
  })
}

test "a screen goes without the heading rather than divide a warning" with scenarios {
  with_tool(() => {
    input = "|炉|状態|\n|A|停止|\n!|B|高温|\n!|C|高温|\n!|D|高温|\n!|E|高温|\n|F|停止|\n"
    heading = "炉  状態\n--  ----\n"
    warning = highlighted(["B   高温", "C   高温", "D   高温", "E   高温"])
    stdout = "{heading}A   停止\n\n        1/3\n"
      + "{warning}        2/3\n"
      + "{heading}F   停止\n\n        3/3\n"
    expect run_command("-w 20 -H 5 --highlight on", input) == CommandResult { stdout }
  })
}

test "a warning that's longer than a screen starts one, below its heading" with scenarios {
  with_tool(() => {
    input = "連絡\n|炉|状態|\n!|A|高温|\n!|B|高温|\n!|C|高温|\n!|D|高温|\n!|E|高温|\n以上\n"
    heading = "炉  状態\n--  ----\n"
    stdout = "連絡\n\n\n\n        1/4\n"
      + "{heading}{highlighted(["A   高温", "B   高温"])}        2/4\n"
      + "{heading}{highlighted(["C   高温", "D   高温"])}        3/4\n"
      + "{heading}{highlighted(["E   高温"])}以上\n        4/4\n"
    expect run_command("-w 20 -H 5 --highlight on", input) == CommandResult { stdout }
  })
}

test "a marked heading is highlighted with its hyphens, wherever it's repeated" with scenarios {
  with_tool(() => {
    heading = highlighted(["炉", "--"])
    expect run_command("-w 5 -H 4 --highlight on", input: "!|炉|\n|A|\n|B|").stdout
      == "{heading}A\n 1/2\n{heading}B\n 2/2\n"
  })
}

test "the first heading or row that's too tall is refused, even in a warning" with scenarios {
  with_tool(() => {
    input = "連絡\n|出荷数|\n|済|\n!|検査待ち|\n|検査のあとで|"
    expect run_command("-w 6 -H 3", input)
      == refusal("line 2: the heading needs 3 lines, but a screen has room for 2")
    expect run_command("-w 6 -H 4", input)
      == refusal("line 3: the row needs 1 line, but there's room for 0 under its heading")
    expect run_command("-w 6 -H 5", input)
      == refusal("line 4: the row needs 2 lines, but there's room for 1 under its heading")
    expect run_command("-w 6 -H 7", input).exit_code == 0
  })
}

test "a row with a cell missing is refused" with scenarios {
  with_tool(() => {
    input = "生産計画\n|品番|数量|納期|\n|A-1|80個|1/9|\n|B-2|1/10|\n"
    expect run_command("-w 40 -H 8", input)
      == refusal("line 4: the row has fewer cells than its heading")
  })
}

test "a table that's too wide is refused at its heading" with scenarios {
  with_tool(() => {
    expect run_command("-w 19 -H 8", input: "生産計画\n|品番|数量|\n|\{BRG-6204 ZZ}|1,200|\n")
      == refusal("line 2: the table needs 18 columns, but a line has room for 17")
  })
}

test "a title moves to the next screen with the line below it" with scenarios {
  with_tool(() => {
    input = "連絡\n点検済み\n■ 作業手順\n1. 電源を切る。\n"
    stdout = "連絡\n点検済み\n\n        1/2\n" + "■ 作業手順\n1. 電源を切る。\n\n        2/2\n"
    expect run_command("-w 20 -H 4", input) == CommandResult { stdout }
  })
}

test "one line below a title is enough, and the last line of a notice stays" with scenarios {
  with_tool(() => {
    input = "連絡\n■ 設備\n第二ラインの点検は午前中に終了。\n以上\n■ 備考\n"
    stdout = "連絡\n■ 設備\n第二ラインの点検は\n        1/2\n"
      + "午前中に終了。\n以上\n■ 備考\n        2/2\n"
    expect run_command("-w 20 -H 4", input) == CommandResult { stdout }
  })
}

test "an indented title moves with the blank line below it" with scenarios {
  with_tool(() => {
    input = "連絡\n点検済み\n\u{3000}■品質\n\n全数合格です。\n"
    stdout =
      "連絡\n点検済み\n\n\n        1/2\n" + "\u{3000}■品質\n\n全数合格です。\n\n        2/2\n"
    expect run_command("-w 20 -H 5", input) == CommandResult { stdout }
  })
}

test "a title moves with a table's heading and first row, and isn't repeated" with scenarios {
  with_tool(() => {
    input = "夜勤へ\n点検済み\n■ 生産計画\n|品番|数量|\n|A-1|80個|\n|B-2|5個|\n|C-3|12個|\n"
    stdout = "夜勤へ\n点検済み\n\n\n\n        1/3\n"
      + "■ 生産計画\n品番  数量\n----  ----\nA-1   80個\nB-2    5個\n        2/3\n"
      + "品番  数量\n----  ----\nC-3   12個\n\n\n        3/3\n"
    expect run_command("-w 20 -H 6", input) == CommandResult { stdout }
  })
}

test "neighboring titles move together, with all their lines" with scenarios {
  with_tool(() => {
    input = "連絡\n点検済み\n■ 設備\n■ 第二ラインの定期点検\n異常なし\n"
    stdout = "連絡\n点検済み\n\n\n        1/2\n"
      + "■ 設備\n■ 第二ラインの定\n期点検\n異常なし\n        2/2\n"
    expect run_command("-w 20 -H 5", input) == CommandResult { stdout }
  })
}

test "a ■ in a list item, in a table or later in a line isn't a title" with scenarios {
  with_tool(() => {
    input =
      "連絡\n点検済み\n- ■は完了の印\n日報\n記入済み\n完了は■で示す\n|印|意味|\n|■|完了|\n以上\n"
    stdout = "連絡\n点検済み\n・■は完了の印\n        1/4\n"
      + "日報\n記入済み\n完了は■で示す\n        2/4\n"
      + "印  意味\n--  ----\n■  完了\n        3/4\n"
      + "以上\n\n\n        4/4\n"
    expect run_command("-w 20 -H 4", input) == CommandResult { stdout }
  })
}

test "a title that's too tall to share a screen with its text isn't moved" with scenarios {
  with_tool(() => {
    input = "連絡\n■ 設備\n\n\n異常なし\n"
    stdout = "連絡\n■ 設備\n\n        1/2\n" + "異常なし\n\n\n        2/2\n"
    expect run_command("-w 20 -H 4", input) == CommandResult { stdout }
  })
}

test "a title only moves with a warning if a screen has room for both" with scenarios {
  with_tool(() => {
    input = "連絡\n■ 設備\n! 電源を切る\n! 施錠する\n! 札を掛ける\n以上\n"
      + "■ 安全\n! 高温注意\n! 火気厳禁\n"
    stdout = "連絡\n■ 設備\n\n        1/4\n"
      + "電源を切る\n施錠する\n札を掛ける\n        2/4\n"
      + "以上\n\n\n        3/4\n"
      + "■ 安全\n高温注意\n火気厳禁\n        4/4\n"
    expect run_command("-w 20 -H 4", input) == CommandResult { stdout }
  })
}

test "a warning that's longer than a screen follows its title, which is plain" with scenarios {
  with_tool(() => {
    input = "連絡\n■ 安全\n! 高温注意\n! 火気厳禁\n! 手袋着用\n! 換気する\n"
    stdout = "連絡\n\n\n        1/3\n"
      + "■ 安全\n{highlighted(["高温注意", "火気厳禁"])}        2/3\n"
      + "{highlighted(["手袋着用", "換気する"])}\n        3/3\n"
    expect run_command("-w 20 -H 4 --highlight on", input) == CommandResult { stdout }
  })
}

test "a notice that's refused prints nothing" with scenarios {
  with_tool(() => {
    expect run_command("", input: "甲\n\{A")
      == refusal("line 2: a part number has no closing brace")
    expect run_command("-w 8", input: "甲\n\{AB-1234}")
      == refusal(`line 2: "AB-1234" needs 7 columns, but a line has room for 6`)
    expect run_command("-w 5", input: "100. 甲")
      == refusal("line 1: the list's indent leaves no room for text")
    expect run_command("-w 5", input: "1. 甲")
      == refusal("line 1: the list's indent leaves no room for text")
    expect run_command("-w 4 -H 2", input: "甲".repeat(10))
      == refusal("the screen number 10/10 is wider than the terminal")
  })
}

test "a part number that's wider than its line is refused, despite the margin" with scenarios {
  with_tool(() => {
    expect run_command("-w 12 -H 4", input: "連絡\n\{BRG-6204 ZZ}\n")
      == refusal(`line 2: "BRG-6204 ZZ" needs 11 columns, but a line has room for 10`)
  })
}

test "a wrong option or a missing file exits with 2" with scenarios {
  with_tool(() => {
    expect run_command("x")
      == CommandResult { exit_code: 2, stderr: "notices: \"x\": no such file or folder\n" }
    for options in ["-w 0", "-H 1", "-w 4 -m 4", "-m -1", "--ambiguous both"] {
      expect run_command("notice {options}").exit_code == 2
    }
  })
}

test "lost output exits with 3" with scenarios {
  with_tool(() => {
    for arguments in ["notice", "notice -s 1", "--help", "-h"] {
      process = start_command(arguments)
      process.close_output()
      expect process.wait_for_exit(1m) == 3
    }
  })
}
