// These tests run the real main, and the real Python, on a simulated machine.
import server/scenarios { CommandResult, run_command, start_command, write_file }

const small: Str = embed "../examples/small.csv"

fn with_tool(scene: fn()) {
  bad = "date,sample,result\nsoon,a,1/2\n"
  scenarios.run(main, autostart: false, files: [("small.csv", small), ("bad.csv", bad)], scene)
}

fn expect_output(arguments: Str, lines: Str) {
  expect run_command(arguments) == CommandResult { stdout: "{lines}\n" }
}

fn expect_error(arguments: Str, exit_code: u8, message: Str) {
  expect run_command(arguments) == CommandResult { exit_code, stderr: "wolves: {message}\n" }
}

test "compare gives both head counts, and the wolves behind the difference" with scenarios {
  with_tool(
    () => expect_output(
      "compare --file small.csv",
      """
        The old register counts 3 wolves. The new one counts 4, and leaves 2 samples unresolved.

        Head counts at the end of each month
                   old  new  difference
          2026-11    3    3           0
          2026-12    4    5          +1
          2027-01    3    4          +1

        Where they differ
          +2 U1 is 3 wolves: W4, W5 and W7
            U1 -> W4          lake
            U1 -> W5          ridge
            U1 -> W7          trail
            U1 -> unresolved  bog
          -1 U2 and U3 are one wolf: W2
            U2 -> W2  road
            U3 -> W2  ford

        Labels that the new register retired
          2026-12-14  W1 split into W4 and W5 when lake was revised
          2027-01-04  W6 was left with no samples when moose was withdrawn
          2027-01-11  W3 merged into W2 when ford was revised

        0 wolves matched one to one
        """,
    )
  )
}

test "list shows the wolves, the unresolved samples and the retired labels" with scenarios {
  with_tool(
    () => expect_output(
      "list --file small.csv",
      """
        4 wolves
          W2  ford road
          W4  lake
          W5  ridge
          W7  trail

        2 unresolved samples
          bog    fits W4, W5 and W7
          cabin  has too few markers

        3 retired labels
          W1  leads to W4 and W5
          W3  leads to W2
          W6  leads to no wolf
        """,
    )
  )
}

test "trace follows a label that was split, merged, withdrawn or kept" with scenarios {
  with_tool(() => {
    expect_output(
      "trace W1 --file small.csv",
      """
        2026-12-14  W1 split into W4 and W5 when lake was revised
        W1 leads to W4 and W5.
          W4  lake
          W5  ridge
        """,
    )
    expect_output(
      "trace W3 --file small.csv",
      """
        2027-01-11  W3 merged into W2 when ford was revised
        W3 leads to W2.
          W2  ford road
        """,
    )
    expect_output(
      "trace W6 --file small.csv",
      """
        2027-01-04  W6 was left with no samples when moose was withdrawn
        W6 leads to no wolf.
        """,
    )
    expect_output("trace W2 --file small.csv", "W2 is in use.\n  W2  ford road")
  })
}

test "with no arguments, it compares the registers on an invented winter" with scenarios {
  with_tool(() => {
    expect run_command("").stdout.lines()[..2] == [
      "In this invented winter, 38 wolves left 250 samples.",
      "The old register counts 56 wolves. The new one counts 40, and leaves 24 samples unresolved.",
    ]
  })
}

test "an invented winter gives the same wolves when it's read from a file" with scenarios {
  with_tool(() => {
    write_file("saved.csv", run_command("notices --seed 9 --packs 2").stdout)
    expect run_command("list --file saved.csv") == run_command("list --seed 9 --packs 2")
    expect run_command("list --file saved.csv --seed 9").exit_code == 2
    expect run_command("--packs 0").exit_code == 2
  })
}

test "a correction replaces a result, whichever way its Å was typed" with scenarios {
  with_tool(() => {
    write_file(
      "names.csv",
      """
        date,sample,result
        2026-11-02,\u{c5}1,1/2 1/2 1/2 1/2 1/2 1/2
        2026-11-03,A\u{30a}1,1/2 1/2 1/2 1/2 1/2 3/3
        """,
    )
    expect run_command("list --file names.csv").stdout.starts_with("1 wolf\n  W1  \u{c5}1\n")
  })
}

test "more packs than could be counted are a wrong command line" with scenarios {
  with_tool(() => {
    expect run_command("--packs 100000000000000000").exit_code == 2
  })
}

test "each failure has its message and exit code" with scenarios {
  with_tool(() => {
    expect_error("list --file bad.csv", 1, "bad.csv: line 2: expected a date such as 2026-11-02")
    expect_error("list --file gone.csv", 2, "\"gone.csv\": no such file or folder")
    expect_error("doubts --file bad.csv", 1, "bad.csv: line 2: expected a date such as 2026-11-02")
    expect_error("doubts --file gone.csv", 2, "\"gone.csv\": no such file or folder")
    expect_error("trace W99 --file small.csv", 1, "no wolf has had the label W99")
    expect_error("trace U1 --file small.csv", 2, "expected a label such as W12, but found U1")
  })
}

test "a reader that goes away ends the tool with 141" with scenarios {
  with_tool(() => {
    process = start_command("list --file small.csv")
    process.close_output()
    expect process.wait_for_exit(1m) == 141
  })
}
