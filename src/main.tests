// These tests run the real main, and the real Python, on a simulated machine. The cases of `doubts`
// are in main_doubts.tests, and those of the file's rules are in main_file.tests.
import server/scenarios { CommandResult, run_command, start_command, write_file }

const heading = "date,sample,result\n"
pub const small_file: Str = embed "../examples/small.csv"
pub const small: Text = rows_of(small_file)

pub fn rows_of(file: Str) -> Text { file.trim_prefix(heading).trim_end() }

pub fn with_tool(scene: fn()) { scenarios.run(main, autostart: false, scene) }

// Runs the command on winter.csv, which has these rows below its heading.
fn expect_result(command: Str, rows: Str, expected: CommandResult) {
  with_tool(() => {
    write_file("winter.csv", "{heading}{rows}\n")
    expect run_command("{command} --file winter.csv") == expected
  })
}

pub fn expect_report(command: Str, rows: Str, lines: Str) {
  expect_result(command, rows, CommandResult { stdout: "{lines}\n" })
}

// The file has a mistake.
pub fn expect_refusal(command: Str, rows: Str, message: Str) {
  expect_result(command, rows, failure(1, "winter.csv: {message}"))
}

fn failure(exit_code: u8, message: Str) -> CommandResult {
  CommandResult { exit_code, stderr: "wolves: {message}\n" }
}

// The compare command

test "compare gives both head counts, and the wolves behind the difference" with scenarios {
  expect_report("compare", small, """
    The old register counts 3 wolves. The new one counts 4, and leaves 2 samples unresolved.

    Head counts at the end of each month
               old  new  difference
      2026-11    3    3           0
      2026-12    4    5          +1
      2027-01    3    4          +1

    Where they differ
      +2 U1 is 3 wolves: W4, W5 and W7
        U1 -> W4          lake
        U1 -> W5          ridge
        U1 -> W7          trail
        U1 -> unresolved  bog
      -1 U2 and U3 are one wolf: W2
        U2 -> W2  road
        U3 -> W2  ford

    Labels that the new register retired
      2026-12-14  W1 split into W4 and W5 when lake was revised
      2027-01-04  W6 was left with no samples when moose was withdrawn
      2027-01-11  W3 merged into W2 when ford was revised

    0 wolves matched one to one
    """)
}

test "compare shows two swapped tubes, though the head counts agree" with scenarios {
  expect_report(
    "compare",
    """
      2026-11-02,a,100/100 120/120 140/140 160/160 180/180 200/200 220/220 240/240
      2026-11-02,b,100/100 120/120 140/140 160/160 180/180 200/200 220/220 240/240
      2026-11-02,c,104/108 124/128 144/148 164/168 184/188 204/208 224/228 244/248
      2026-11-02,d,104/108 124/128 144/148 164/168 184/188 204/208 224/228 244/248
      2027-01-11,b,104/108 124/128 144/148 164/168 184/188 204/208 224/228 244/248
      2027-01-11,d,100/100 120/120 140/140 160/160 180/180 200/200 220/220 240/240
      """,
    """
      The old register counts 2 wolves. The new one counts 2, and leaves 0 samples unresolved.

      Head counts at the end of each month
                 old  new  difference
        2026-11    2    2           0
        2027-01    2    2           0

      Where they differ
        0 U1 and U2 are regrouped as W3 and W4
          U1 -> W3  b
          U1 -> W4  a
          U2 -> W3  c
          U2 -> W4  d

      Labels that the new register retired
        2027-01-11  W1 split into W3 and W4 when b was revised and d was revised
        2027-01-11  W2 split into W3 and W4 when b was revised and d was revised

      0 wolves matched one to one
      """,
  )
}

// The list command

test "list shows the wolves, the unresolved samples and the retired labels" with scenarios {
  expect_report("list", small, """
    4 wolves
      W2  ford road
      W4  lake
      W5  ridge
      W7  trail

    2 unresolved samples
      bog    fits W4, W5 and W7
      cabin  has too few markers

    3 retired labels
      W1  leads to W4 and W5
      W3  leads to W2
      W6  leads to no wolf
    """)
}

test "a label whose only sample comes to fit two wolves leads to both" with scenarios {
  expect_report(
    "list",
    """
      2026-11-02,bog,100/100 120/120 140/140 160/160 180/180 200/200 - -
      2026-11-09,ridge,100/100 120/120 140/140 160/160 180/180 200/200 220/220 240/240
      2026-11-09,lake,100/100 120/120 140/140 160/160 180/180 200/200 224/228 240/240
      2026-11-16,moose,104/108 124/128 144/148 164/168 184/188 204/208 224/228 244/248
      2026-11-16,cabin,100/100 - - - - - - -
      2026-11-23,moose,withdrawn
      """,
    """
      2 wolves
        W2  lake
        W3  ridge

      2 unresolved samples
        bog    fits W2 and W3
        cabin  has too few markers

      2 retired labels
        W1  leads to W2 and W3
        W4  leads to no wolf
      """,
  )
}

test "list says that a sample in a ring is tangled" with scenarios {
  expect_report(
    "list",
    """
      2026-11-02,a,100/100 120/120 140/140 160/160 180/180 200/200 1/1 - - 2/2 -
      2026-11-02,b,100/100 120/120 140/140 160/160 180/180 200/200 - 1/1 - - 2/2
      2026-11-02,c,100/100 120/120 140/140 160/160 180/180 200/200 2/2 - 1/1 - -
      2026-11-02,d,100/100 120/120 140/140 160/160 180/180 200/200 - 2/2 - 1/1 -
      2026-11-02,e,100/100 120/120 140/140 160/160 180/180 200/200 - - 2/2 - 1/1
      """,
    """
      2 wolves
        W1  a e
        W2  b c

      1 unresolved sample
        d  can't be placed without some sample fitting two wolves

      0 retired labels
      """,
  )
}

// The trace command

test "trace follows a label that was split, merged, withdrawn or kept" with scenarios {
  expect_report("trace W1", small, """
    2026-12-14  W1 split into W4 and W5 when lake was revised
    W1 leads to W4 and W5.
      W4  lake
      W5  ridge
    """)
  expect_report("trace W3", small, """
    2027-01-11  W3 merged into W2 when ford was revised
    W3 leads to W2.
      W2  ford road
    """)
  expect_report("trace W6", small, """
    2027-01-04  W6 was left with no samples when moose was withdrawn
    W6 leads to no wolf.
    """)
  expect_report("trace W2", small, "W2 is in use.\n  W2  ford road")
}

test "trace follows a label through a merge and then a split" with scenarios {
  expect_report(
    "trace W2",
    """
      2026-11-02,a,100/100 120/120 140/140 160/160 180/180 200/200 220/220 240/240
      2026-11-03,b,100/100 120/120 140/140 160/160 180/180 200/200 220/220 240/244
      2026-11-09,b,100/100 120/120 140/140 160/160 180/180 200/200 220/220 240/240
      2026-11-16,b,100/100 120/120 140/140 160/160 180/180 200/200 224/228 240/240
      """,
    """
      2026-11-09  W2 merged into W1 when b was revised
      2026-11-16  W1 split into W3 and W4 when b was revised
      W2 leads to W3 and W4.
        W3  a
        W4  b
      """,
  )
}

test "trace follows a withdrawn sample that comes back" with scenarios {
  expect_report(
    "trace W1",
    """
      2026-11-02,den,100/100 120/120 140/140 160/160 180/180 200/200 220/220 240/240
      2026-11-09,den,withdrawn
      2026-11-16,den,100/100 120/120 140/140 160/160 180/180 200/200 220/220 240/240
      """,
    """
      2026-11-09  W1 was left with no samples when den was withdrawn
      later       W2 took over a sample from a wolf above
      W1 leads to W2.
        W2  den
      """,
  )
}

test "two rows for one sample on one day are both named as causes" with scenarios {
  expect_report(
    "trace W2",
    """
      2026-11-02,a,1/1 1/1 1/1 1/1 1/1 1/1 1/1 1/1
      2026-11-03,b,1/1 1/1 1/1 1/1 1/1 1/1 2/2 2/2
      2026-11-09,b,* * * * * * 1/1 *
      2026-11-09,b,* * * * * * * 1/1
      """,
    """
      2026-11-09  W2 merged into W1 when b was revised and b was revised
      W2 leads to W1.
        W1  a b
      """,
  )
}

// Invented winters

test "with no arguments, it compares the registers on an invented winter" with scenarios {
  with_tool(() => {
    expect run_command("").stdout.lines()[..2] == [
      "In this invented winter, 38 wolves left 250 samples.",
      "The old register counts 56 wolves. The new one counts 40, and leaves 24 samples unresolved.",
    ]
  })
}

test "an invented winter gives the same wolves when it's read from a file" with scenarios {
  with_tool(() => {
    write_file("saved.csv", run_command("notices --seed 9 --packs 2").stdout)
    expect run_command("list --file saved.csv") == run_command("list --seed 9 --packs 2")
    expect run_command("list --file saved.csv --seed 9").exit_code == 2
    expect run_command("--packs 0").exit_code == 2
  })
}

// Failures

test "each failure has its message and exit code" with scenarios {
  for command in ["list", "doubts"] {
    expect_refusal(command, "soon,a,1/2", "line 2: expected a date such as 2026-11-02")
    with_tool(() => {
      expect run_command("{command} --file gone.csv")
        == failure(2, `"gone.csv": no such file or folder`)
    })
  }

  expect_result("trace W99", small, failure(1, "no wolf has had the label W99"))
  expect_result("trace U1", small, failure(2, "expected a label such as W12, but found U1"))
}

test "more packs than could be counted are a wrong command line" with scenarios {
  with_tool(() => {
    expect run_command("--packs 100000000000000000").exit_code == 2
  })
}

test "a reader that goes away ends the tool with 141" with scenarios {
  with_tool(() => {
    write_file("small.csv", small_file)
    process = start_command("list --file small.csv")
    process.close_output()
    expect process.wait_for_exit(1m) == 141
  })
}
