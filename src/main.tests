// These tests run the real main, and the real Python, on a simulated machine.
import server/scenarios { CommandResult, run_command, start_command, write_file }

const heading = "date,sample,result\n"
const small_file: Str = embed "../examples/small.csv"
const small: Text = small_file.trim_prefix(heading).trim_end()

fn with_tool(scene: fn()) { scenarios.run(main, autostart: false, scene) }

// Runs the command on winter.csv, which has these rows below its heading.
fn expect_result(command: Str, rows: Str, expected: CommandResult) {
  with_tool(() => {
    write_file("winter.csv", "{heading}{rows}\n")
    expect run_command("{command} --file winter.csv") == expected
  })
}

fn expect_report(command: Str, rows: Str, lines: Str) {
  expect_result(command, rows, CommandResult { stdout: "{lines}\n" })
}

// The file has a mistake.
fn expect_refusal(command: Str, rows: Str, message: Str) {
  expect_result(command, rows, failure(1, "winter.csv: {message}"))
}

fn failure(exit_code: u8, message: Str) -> CommandResult {
  CommandResult { exit_code, stderr: "wolves: {message}\n" }
}

test "compare gives both head counts, and the wolves behind the difference" with scenarios {
  expect_report("compare", small, """
    The old register counts 3 wolves. The new one counts 4, and leaves 2 samples unresolved.

    Head counts at the end of each month
               old  new  difference
      2026-11    3    3           0
      2026-12    4    5          +1
      2027-01    3    4          +1

    Where they differ
      +2 U1 is 3 wolves: W4, W5 and W7
        U1 -> W4          lake
        U1 -> W5          ridge
        U1 -> W7          trail
        U1 -> unresolved  bog
      -1 U2 and U3 are one wolf: W2
        U2 -> W2  road
        U3 -> W2  ford

    Labels that the new register retired
      2026-12-14  W1 split into W4 and W5 when lake was revised
      2027-01-04  W6 was left with no samples when moose was withdrawn
      2027-01-11  W3 merged into W2 when ford was revised

    0 wolves matched one to one
    """)
}

test "list shows the wolves, the unresolved samples and the retired labels" with scenarios {
  expect_report("list", small, """
    4 wolves
      W2  ford road
      W4  lake
      W5  ridge
      W7  trail

    2 unresolved samples
      bog    fits W4, W5 and W7
      cabin  has too few markers

    3 retired labels
      W1  leads to W4 and W5
      W3  leads to W2
      W6  leads to no wolf
    """)
}

test "trace follows a label that was split, merged, withdrawn or kept" with scenarios {
  expect_report("trace W1", small, """
    2026-12-14  W1 split into W4 and W5 when lake was revised
    W1 leads to W4 and W5.
      W4  lake
      W5  ridge
    """)
  expect_report("trace W3", small, """
    2027-01-11  W3 merged into W2 when ford was revised
    W3 leads to W2.
      W2  ford road
    """)
  expect_report("trace W6", small, """
    2027-01-04  W6 was left with no samples when moose was withdrawn
    W6 leads to no wolf.
    """)
  expect_report("trace W2", small, "W2 is in use.\n  W2  ford road")
}

test "with no arguments, it compares the registers on an invented winter" with scenarios {
  with_tool(() => {
    expect run_command("").stdout.lines()[..2] == [
      "In this invented winter, 38 wolves left 250 samples.",
      "The old register counts 56 wolves. The new one counts 40, and leaves 24 samples unresolved.",
    ]
  })
}

test "an invented winter gives the same wolves when it's read from a file" with scenarios {
  with_tool(() => {
    write_file("saved.csv", run_command("notices --seed 9 --packs 2").stdout)
    expect run_command("list --file saved.csv") == run_command("list --seed 9 --packs 2")
    expect run_command("list --file saved.csv --seed 9").exit_code == 2
    expect run_command("--packs 0").exit_code == 2
  })
}

test "a correction replaces a result, whichever way its Å was typed" with scenarios {
  with_tool(() => {
    write_file(
      "names.csv",
      """
        date,sample,result
        2026-11-02,\u{c5}1,1/2 1/2 1/2 1/2 1/2 1/2
        2026-11-03,A\u{30a}1,1/2 1/2 1/2 1/2 1/2 3/3
        """,
    )
    expect run_command("list --file names.csv").stdout.starts_with("1 wolf\n  W1  \u{c5}1\n")
  })
}

test "more packs than could be counted are a wrong command line" with scenarios {
  with_tool(() => {
    expect run_command("--packs 100000000000000000").exit_code == 2
  })
}

test "each failure has its message and exit code" with scenarios {
  for command in ["list", "doubts"] {
    expect_refusal(command, "soon,a,1/2", "line 2: expected a date such as 2026-11-02")
    with_tool(() => {
      expect run_command("{command} --file gone.csv")
        == failure(2, `"gone.csv": no such file or folder`)
    })
  }

  expect_result("trace W99", small, failure(1, "no wolf has had the label W99"))
  expect_result("trace U1", small, failure(2, "expected a label such as W12, but found U1"))
}

test "a reader that goes away ends the tool with 141" with scenarios {
  with_tool(() => {
    write_file("small.csv", small_file)
    process = start_command("list --file small.csv")
    process.close_output()
    expect process.wait_for_exit(1m) == 141
  })
}

test "doubts asks for the one reading in each wolf that tells two apart" with scenarios {
  expect_report("doubts", small, """
    The register counts 4 wolves. The doubts allow 2 to 4.

    2 doubtful wolves
      W5  may be W4 (marker 7)
      W7  may be W4 (markers 7 8)

    0 stray samples

    5 samples to run again
      bog    markers 7 8
      cabin  markers 2 3 5 6 7 8
      lake   markers 7 8
      ridge  marker 7
      trail  markers 7 8
    """)
}

test "doubts asks for what a doubtful wolf lacks, if it doesn't differ from a firm one"
    with scenarios {
  expect_report(
    "doubts",
    """
      2026-11-01,bog,100/100 120/120 140/140 160/160 180/180 200/200 - - -
      2026-11-02,ridge,- - 140/140 160/160 180/180 200/200 220/220 240/240 260/260
      2026-11-03,lake,- - - 160/160 180/180 200/200 220/220 240/240 260/260
      2026-11-04,road,100/104 120/124 140/144 160/164 180/184 200/204 220/224 240/244 260/264
      """,
    """
      The register counts 3 wolves. The doubts allow 2 to 3.

      1 doubtful wolf
        W1  may be W2 (no difference)

      0 stray samples

      1 sample to run again
        bog  markers 7 8 9
      """,
  )
}

test "doubts only asks for a reading that's borne out if it may have lost an allele"
    with scenarios {
  expect_report(
    "doubts",
    """
      2026-11-01,a1,100/100 120/120 140/140 160/160 180/180 200/200 220/220 240/240
      2026-11-02,a2,100/100 120/120 140/140 160/160 180/180 200/200 220/220 240/240
      2026-11-03,b1,100/100 120/120 140/140 160/160 180/180 200/200 220/220 240/244
      2026-11-04,b2,100/100 120/120 140/140 160/160 180/180 200/200 220/220 240/244
      2026-11-05,odd,100/100 120/120 140/144 160/160 180/180 200/200 220/220 240/240
      2026-11-06,c1,100/108 120/128 140/148 160/168 180/188 200/208 220/228 240/248
      2026-11-07,c2,100/108 120/128 140/148 160/168 180/188 200/208 220/228 -
      2026-11-08,c3,100/108 120/128 140/148 160/168 180/188 200/208 220/228 -
      2026-11-09,d1,- 120/128 140/148 160/168 180/188 200/208 220/228 240/252
      2026-11-10,d2,100/108 - 140/148 160/168 180/188 200/208 220/228 240/252
      """,
    """
      The register counts 5 wolves. The doubts allow 2 to 5.

      3 doubtful wolves
        W2  may be W1 (marker 8)
        W3  may be W1 (marker 3)
        W4  may be W5 (marker 8)

      0 stray samples

      6 samples to run again
        a1   markers 3 8
        a2   markers 3 8
        c1   marker 8
        c2   marker 8
        c3   marker 8
        odd  marker 3
      """,
  )
}

test "doubts lists a sample once, and takes its alleles in either order" with scenarios {
  expect_report(
    "doubts",
    """
      2026-11-01,mid,100/100 120/120 140/140 160/160 180/180 200/200 220/220 244/240
      2026-11-02,east,100/100 120/120 140/140 160/160 180/180 200/200 220/224 240/244
      2026-11-03,west,100/100 120/120 140/140 160/160 180/180 200/200 220/220 240/240
      2026-11-04,west2,100/100 120/120 140/140 160/160 180/180 200/200 220/220 240/240
      """,
    """
      The register counts 3 wolves. The doubts allow 1 to 3.

      2 doubtful wolves
        W1  may be W3 (marker 8)
        W2  may be W3 (markers 7 8)

      0 stray samples

      4 samples to run again
        east   markers 7 8
        mid    marker 8
        west   markers 7 8
        west2  markers 7 8
      """,
  )
}

test "doubts lists the strays, and counts those that may be another wolf" with scenarios {
  expect_report(
    "doubts",
    """
      2026-11-01,den,100/100 120/120 140/140 160/160 180/180 200/200 220/220 240/240
      2026-11-02,x,100/104 120/124 - - - - - -
      2026-11-03,y,100/104 120/124 140/144 - - - - -
      2026-11-04,z,100/104 120/128 - - - - - -
      2026-11-05,v,100/104 - - - - - - -
      2026-11-06,near,100/100 120/120 140/140 - - - - -
      2026-11-07,blank,- - - - - - - -
      """,
    """
      The register counts 1 wolf. The doubts allow 1 to 3.

      0 doubtful wolves

      4 stray samples
        v  may be the same as y
        x  may be the same as y
        y  may be another wolf
        z  may be another wolf

      5 samples to run again
        near  markers 4 5 6 7 8
        v     markers 2 3 4 5 6 7 8
        x     markers 3 4 5 6 7 8
        y     markers 4 5 6 7 8
        z     markers 3 4 5 6 7 8
      """,
  )
}

test "doubts forgets a result that was corrected or withdrawn" with scenarios {
  expect_report(
    "doubts",
    """
      2026-11-01,a,100/100 120/120 140/140 160/160 180/180 200/200 220/220 240/240
      2026-11-02,b,100/100 120/120 140/140 160/160 180/180 200/200 220/220 240/244
      2026-11-03,c,100/104 120/124 - - - - - -
      2026-11-04,b,100/100 120/120 140/140 160/160 180/180 200/200 220/220 240/240
      2026-11-05,c,withdrawn
      """,
    """
      The register counts 1 wolf. The count isn't in doubt.

      0 doubtful wolves

      0 stray samples

      0 samples to run again
      """,
  )
}

test "doubts asks for the markers that would place a sample that fits several wolves"
    with scenarios {
  expect_report(
    "doubts",
    """
      2026-11-01,p,100/100 120/120 140/140 160/160 180/180 200/200 220/220 240/240 260/260 280/280
      2026-11-02,q,100/100 120/120 140/140 160/160 180/180 200/200 220/224 240/244 260/260 280/280
      2026-11-03,r,100/100 120/120 140/140 160/160 180/180 200/200 220/220 240/240 260/264 280/284
      2026-11-04,fen,100/100 120/120 140/140 160/160 180/180 200/200 - - - -
      2026-11-05,moor,100/100 120/120 140/140 160/160 180/180 200/200 220/220 240/240 - -
      """,
    """
      The register counts 3 wolves. The doubts allow 1 to 3.

      2 doubtful wolves
        W2  may be W1 (markers 7 8)
        W3  may be W1 (markers 9 10)

      0 stray samples

      5 samples to run again
        fen   markers 7 8 9 10
        moor  markers 9 10
        p     markers 7 8 9 10
        q     markers 7 8
        r     markers 9 10
      """,
  )
}

test "doubts refuses the withdrawal of a sample that has no result" with scenarios {
  expect_refusal("doubts", "2026-11-02,bog,withdrawn", "line 2: bog has no result to withdraw")
}

test "a rerun of one marker places a sample that fitted two wolves" with scenarios {
  expect_report(
    "list",
    """
      2026-11-02,ridge,120/124 98/98 141/145 202/206 88/92 160/160 131/135 170/174
      2026-11-09,lake,120/124 98/98 141/145 202/206 88/92 160/160 135/135 170/170
      2026-11-16,bog,120/124 98/98 141/145 202/206 88/92 160/160 - -
      2027-01-25,bog,* * * * * * 131/135 *
      """,
    """
      2 wolves
        W1  bog ridge
        W2  lake

      0 unresolved samples

      0 retired labels
      """,
  )
}

test "the reruns that doubts asked for settle the count" with scenarios {
  expect_report(
    "doubts",
    """
      2026-11-02,ridge,120/124 98/98 141/145 202/206 88/92 160/160 131/135 170/174
      2026-11-09,lake,120/124 98/98 141/145 202/206 88/92 160/160 135/135 170/174
      2026-11-16,road,124/128 98/102 141/141 202/202 88/88 160/164 131/131 174/178
      2027-01-25,ridge,* * * * * * 131/135 *
      2027-01-25,lake,* * * * * * 131/135 *
      """,
    """
      The register counts 2 wolves. The count isn't in doubt.

      0 doubtful wolves

      0 stray samples

      0 samples to run again
      """,
  )
}

test "notices fills in each *, and a wiped marker stays unread" with scenarios {
  expect_report(
    "notices",
    """
      2026-11-02,bog,120/124 98/98 - 202/206
      2026-11-03,fen,124/128 98/102 141/141 -
      2026-11-09,bog,* - * *
      2026-11-16,bog,* * 141/145 *
      2026-11-23,fen,* * * *
      2026-11-30,bog,120/120 * * *
      """,
    """
      date,sample,result
      2026-11-02,bog,120/124 98/98 - 202/206
      2026-11-03,fen,124/128 98/102 141/141 -
      2026-11-09,bog,120/124 - - 202/206
      2026-11-16,bog,120/124 - 141/145 202/206
      2026-11-23,fen,124/128 98/102 141/141 -
      2026-11-30,bog,120/120 - 141/145 202/206
      """,
  )
}

test "a * goes by date, and within a day by the file's order" with scenarios {
  expect_report(
    "notices",
    """
      2026-12-07,bog,* * 141/145
      2026-11-02,bog,120/120 - -
      2027-01-04,bog,124/124 102/102 145/145
      2026-12-07,bog,* 98/98 *
      2026-11-16,bog,120/124 * *
      """,
    """
      date,sample,result
      2026-11-02,bog,120/120 - -
      2026-11-16,bog,120/124 - -
      2026-12-07,bog,120/124 - 141/145
      2026-12-07,bog,120/124 98/98 141/145
      2027-01-04,bog,124/124 102/102 145/145
      """,
  )
}

test "both registers take a rerun as a revision" with scenarios {
  expect_report(
    "compare",
    """
      2026-11-02,road,124/128 98/102 141/141 202/202 88/88 160/164 131/131 174/178
      2026-11-09,ford,124/128 98/102 141/141 202/202 88/88 160/164 131/131 174/182
      2026-11-16,cabin,120/124 98/98 141/145 202/206 - - - -
      2026-12-07,cabin,* * * * 88/92 160/160 * *
      2027-01-11,ford,* * * * * * * 174/178
      """,
    """
      The old register counts 3 wolves. The new one counts 2, and leaves 0 samples unresolved.

      Head counts at the end of each month
                 old  new  difference
        2026-11    2    2           0
        2026-12    3    3           0
        2027-01    3    2          -1

      Where they differ
        -1 U1 and U2 are one wolf: W1
          U1 -> W1  road
          U2 -> W1  ford

      Labels that the new register retired
        2027-01-11  W2 merged into W1 when ford was revised

      1 wolf matched one to one
        U3=W3
      """,
  )
}

test "a * in a sample's first result is refused" with scenarios {
  expect_refusal(
    "list",
    """
      2026-11-02,ridge,120/124 98/98 141/145 202/206 88/92 160/160 131/135 170/174
      2026-11-09,heath,* * * * * * 131/135 *
      """,
    "line 3: heath has no result for * to stand for",
  )
}

test "a * that's dated before its sample's first result is refused" with scenarios {
  expect_refusal(
    "compare",
    """
      2026-12-07,marsh,120/124 98/98 141/145 202/206 88/92 160/160 - -
      2026-11-02,marsh,* * * * * * 131/135 170/174
      """,
    "line 3: marsh has no result for * to stand for",
  )
}

test "a row with * still needs every marker" with scenarios {
  expect_refusal(
    "doubts",
    """
      2026-11-02,bog,120/124 98/98 141/145 202/206 88/92 160/160 - -
      2027-01-25,bog,* * * * * * 131/135
      """,
    "line 3: expected 8 markers as above, but found 7",
  )
}

test "two samples that may have lost the same allele don't make a firm wolf" with scenarios {
  expect_report(
    "doubts",
    """
      2026-11-01,a1,1/1 1/1 1/1 1/1 1/1 1/1 1/1 1/2
      2026-11-02,a2,1/1 1/1 1/1 1/1 1/1 1/1 1/1 1/2
      2026-11-03,b1,1/1 1/1 1/1 1/1 1/1 1/1 1/1 1/1
      2026-11-04,b2,1/1 1/1 1/1 1/1 1/1 1/1 1/1 1/1
      """,
    """
      The register counts 2 wolves. The doubts allow 1 to 2.

      1 doubtful wolf
        W2  may be W1 (marker 8)

      0 stray samples

      2 samples to run again
        b1  marker 8
        b2  marker 8
      """,
  )
}

test "doubts asks for poor samples that agree with a wolf, but not for blank ones" with scenarios {
  expect_report(
    "doubts",
    """
      2026-11-01,a,100/100 120/120 140/140 160/160 180/180 200/200 - -
      2026-11-02,x,100/100 120/120 140/140 - - - 220/220 240/240
      2026-11-03,y,100/100 120/120 140/140 - - - 224/224 244/244
      2026-11-04,blank,- - - - - - - -
      2026-11-05,gone,100/100 - - - - - - -
      2026-11-06,gone,withdrawn
      """,
    """
      The register counts 1 wolf. Poor samples may hide more.

      0 doubtful wolves

      0 stray samples

      2 samples to run again
        x  markers 4 5 6
        y  markers 4 5 6
      """,
  )
}

test "three samples rule out a lost allele, and two don't" with scenarios {
  expect_report(
    "doubts",
    """
      2026-11-01,a1,100/100 120/120 140/140 160/160 180/180 200/200 220/220 240/244
      2026-11-02,a2,100/100 120/120 140/140 160/160 180/180 200/200 220/220 240/244
      2026-11-03,b1,100/100 120/120 140/140 160/160 180/180 200/200 220/220 240/240
      2026-11-04,b2,100/100 120/120 140/140 160/160 180/180 200/200 220/220 240/240
      2026-11-05,c1,100/108 128/132 148/152 168/172 188/192 208/212 228/232 248/252
      2026-11-06,c2,100/108 128/132 148/152 168/172 188/192 208/212 228/232 248/252
      2026-11-07,d1,100/108 128/132 148/152 168/172 188/192 208/212 228/232 252/252
      2026-11-08,d2,100/108 128/132 148/152 168/172 188/192 208/212 228/232 252/252
      2026-11-09,d3,100/108 128/132 148/152 168/172 188/192 208/212 228/232 252/252
      """,
    """
      The register counts 4 wolves. The doubts allow 3 to 4.

      1 doubtful wolf
        W2  may be W1 (marker 8)

      0 stray samples

      2 samples to run again
        b1  marker 8
        b2  marker 8
      """,
  )
}

test "each of two wolves may have lost an allele" with scenarios {
  expect_report(
    "doubts",
    """
      2026-11-01,east,100/100 120/120 140/140 160/160 180/180 200/200 220/224 240/240
      2026-11-02,west,100/100 120/120 140/140 160/160 180/180 200/200 220/220 244/240
      2026-11-03,north,100/100 120/120 140/140 160/160 180/180 200/200 228/228 248/248
      """,
    """
      The register counts 3 wolves. The doubts allow 2 to 3.

      1 doubtful wolf
        W2  may be W1 (markers 7 8)

      0 stray samples

      2 samples to run again
        east  markers 7 8
        west  markers 7 8
      """,
  )
}

test "a correction whose name has the wrong capitals is refused" with scenarios {
  expect_refusal(
    each("compare", "list", "doubts", "trace W1", "notices"),
    """
      2026-11-01,S1,1/1 1/1 1/1 1/1 1/1 1/1 1/1 2/2
      2026-11-02,s1,1/1 1/1 1/1 1/1 1/1 1/1 1/1 3/3
      """,
    "line 3: s1 and S1 differ only in capitals",
  )
}

test "a withdrawn sample's name can't come back with other capitals" with scenarios {
  expect_refusal(
    "list",
    """
      2026-11-01,Åsen,100/100 120/120 140/140 160/160 180/180 200/200 220/220 240/240
      2026-11-02,Åsen,withdrawn
      2026-11-03,åsen,100/100 120/120 140/140 160/160 180/180 200/200 220/224 240/244
      """,
    "line 4: åsen and Åsen differ only in capitals",
  )
}

test "confirming the readings that doubts asked for settles the count" with scenarios {
  expect_report(
    "doubts",
    """
      {small}
      2027-01-25,lake,* * * * * * 135/135! *
      2027-01-25,ridge,* * * * * * 131/135! *
      2027-01-25,trail,* * * * * * 131/131! *
      2027-01-25,cabin,withdrawn
      """,
    """
      The register counts 4 wolves. The count isn't in doubt.

      0 doubtful wolves

      0 stray samples

      1 sample to run again
        bog  markers 7 8
      """,
  )
}

test "notices prints each !, which a * keeps and new alleles lose" with scenarios {
  expect_report(
    "notices",
    """
      2026-11-01,bog,120/124! 98/98 -
      2026-11-02,bog,* 98/98! 141/145!
      2026-11-03,bog,120/124 * -
      """,
    """
      date,sample,result
      2026-11-01,bog,120/124! 98/98 -
      2026-11-02,bog,120/124! 98/98! 141/145!
      2026-11-03,bog,120/124 98/98! -
      """,
  )
}

test "a bad marker is quoted, with every form that's allowed" with scenarios {
  expect_refusal(
    "doubts",
    """
      2026-11-01,bog,100/100 120/120 140/140 160/160 180/180 200/200 220/220 240/240
      2026-11-02,bog,* * * * * * *! *
      """,
    `line 3: expected a marker such as 120/124, 120/124!, - or *, but found "*!"`,
  )
}

test "doubts asks again for a reading that has lost its !" with scenarios {
  expect_report(
    "doubts",
    """
      2026-11-01,a,100/100 120/120 140/140 160/160 180/180 200/200 220/220 240/244!
      2026-11-02,b,100/100 120/120 140/140 160/160 180/180 200/200 220/220 240/248!
      2026-11-03,a,* * * * * * * *
      2026-11-04,b,* * * * * * * 240/248
      """,
    """
      The register counts 2 wolves. The doubts allow 1 to 2.

      1 doubtful wolf
        W2  may be W1 (marker 8)

      0 stray samples

      1 sample to run again
        b  marker 8
      """,
  )
}

test "a repeated row settles nothing by itself" with scenarios {
  with_tool(() => {
    again = "2027-01-25,lake,* * * * * * 135/135 *\n2027-01-25,ridge,* * * * * * 131/135 *\n"
    write_file("small.csv", small_file)
    write_file("again.csv", small_file + again)
    expect run_command("doubts --file again.csv") == run_command("doubts --file small.csv")
  })
}
