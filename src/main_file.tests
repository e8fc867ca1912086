// The rules for writing a file, run through the real main.
import server/scenarios { run_command, write_file }
import ./main { expect_refusal, expect_report, with_tool }

// Results and withdrawals

test "a bad marker is quoted, with every form that's allowed" with scenarios {
  expect_refusal(
    "doubts",
    """
      2026-11-01,bog,100/100 120/120 140/140 160/160 180/180 200/200 220/220 240/240
      2026-11-02,bog,* * * * * * *! *
      """,
    `line 3: expected a marker such as 120/124, 120/124!, - or *, but found "*!"`,
  )
}

test "doubts refuses the withdrawal of a sample that has no result" with scenarios {
  expect_refusal("doubts", "2026-11-02,bog,withdrawn", "line 2: bog has no result to withdraw")
}

// Names

test "a correction replaces a result, whichever way its Å was typed" with scenarios {
  with_tool(() => {
    write_file(
      "names.csv",
      """
        date,sample,result
        2026-11-02,\u{c5}1,1/2 1/2 1/2 1/2 1/2 1/2
        2026-11-03,A\u{30a}1,1/2 1/2 1/2 1/2 1/2 3/3
        """,
    )
    expect run_command("list --file names.csv").stdout.starts_with("1 wolf\n  W1  \u{c5}1\n")
  })
}

test "a correction whose name has the wrong capitals is refused" with scenarios {
  expect_refusal(
    each("compare", "list", "doubts", "trace W1", "notices"),
    """
      2026-11-01,S1,1/1 1/1 1/1 1/1 1/1 1/1 1/1 2/2
      2026-11-02,s1,1/1 1/1 1/1 1/1 1/1 1/1 1/1 3/3
      """,
    "line 3: s1 and S1 differ only in capitals",
  )
}

test "a withdrawn sample's name can't come back with other capitals" with scenarios {
  expect_refusal(
    "list",
    """
      2026-11-01,Åsen,100/100 120/120 140/140 160/160 180/180 200/200 220/220 240/240
      2026-11-02,Åsen,withdrawn
      2026-11-03,åsen,100/100 120/120 140/140 160/160 180/180 200/200 220/224 240/244
      """,
    "line 4: åsen and Åsen differ only in capitals",
  )
}

// Reruns and confirmed readings

test "a rerun of one marker places a sample that fitted two wolves" with scenarios {
  expect_report(
    "list",
    """
      2026-11-02,ridge,120/124 98/98 141/145 202/206 88/92 160/160 131/135 170/174
      2026-11-09,lake,120/124 98/98 141/145 202/206 88/92 160/160 135/135 170/170
      2026-11-16,bog,120/124 98/98 141/145 202/206 88/92 160/160 - -
      2027-01-25,bog,* * * * * * 131/135 *
      """,
    """
      2 wolves
        W1  bog ridge
        W2  lake

      0 unresolved samples

      0 retired labels
      """,
  )
}

test "both registers take a rerun as a revision" with scenarios {
  expect_report(
    "compare",
    """
      2026-11-02,road,124/128 98/102 141/141 202/202 88/88 160/164 131/131 174/178
      2026-11-09,ford,124/128 98/102 141/141 202/202 88/88 160/164 131/131 174/182
      2026-11-16,cabin,120/124 98/98 141/145 202/206 - - - -
      2026-12-07,cabin,* * * * 88/92 160/160 * *
      2027-01-11,ford,* * * * * * * 174/178
      """,
    """
      The old register counts 3 wolves. The new one counts 2, and leaves 0 samples unresolved.

      Head counts at the end of each month
                 old  new  difference
        2026-11    2    2           0
        2026-12    3    3           0
        2027-01    3    2          -1

      Where they differ
        -1 U1 and U2 are one wolf: W1
          U1 -> W1  road
          U2 -> W1  ford

      Labels that the new register retired
        2027-01-11  W2 merged into W1 when ford was revised

      1 wolf matched one to one
        U3=W3
      """,
  )
}

test "notices fills in each *, and a wiped marker stays unread" with scenarios {
  expect_report(
    "notices",
    """
      2026-11-02,bog,120/124 98/98 - 202/206
      2026-11-03,fen,124/128 98/102 141/141 -
      2026-11-09,bog,* - * *
      2026-11-16,bog,* * 141/145 *
      2026-11-23,fen,* * * *
      2026-11-30,bog,120/120 * * *
      """,
    """
      date,sample,result
      2026-11-02,bog,120/124 98/98 - 202/206
      2026-11-03,fen,124/128 98/102 141/141 -
      2026-11-09,bog,120/124 - - 202/206
      2026-11-16,bog,120/124 - 141/145 202/206
      2026-11-23,fen,124/128 98/102 141/141 -
      2026-11-30,bog,120/120 - 141/145 202/206
      """,
  )
}

test "a * goes by date, and within a day by the file's order" with scenarios {
  expect_report(
    "notices",
    """
      2026-12-07,bog,* * 141/145
      2026-11-02,bog,120/120 - -
      2027-01-04,bog,124/124 102/102 145/145
      2026-12-07,bog,* 98/98 *
      2026-11-16,bog,120/124 * *
      """,
    """
      date,sample,result
      2026-11-02,bog,120/120 - -
      2026-11-16,bog,120/124 - -
      2026-12-07,bog,120/124 - 141/145
      2026-12-07,bog,120/124 98/98 141/145
      2027-01-04,bog,124/124 102/102 145/145
      """,
  )
}

test "notices prints each !, which a * keeps and new alleles lose" with scenarios {
  expect_report(
    "notices",
    """
      2026-11-01,bog,120/124! 98/98 -
      2026-11-02,bog,* 98/98! 141/145!
      2026-11-03,bog,120/124 * -
      """,
    """
      date,sample,result
      2026-11-01,bog,120/124! 98/98 -
      2026-11-02,bog,120/124! 98/98! 141/145!
      2026-11-03,bog,120/124 98/98! -
      """,
  )
}

test "a * in a sample's first result is refused" with scenarios {
  expect_refusal(
    "list",
    """
      2026-11-02,ridge,120/124 98/98 141/145 202/206 88/92 160/160 131/135 170/174
      2026-11-09,heath,* * * * * * 131/135 *
      """,
    "line 3: heath has no result for * to stand for",
  )
}

test "a * that's dated before its sample's first result is refused" with scenarios {
  expect_refusal(
    "compare",
    """
      2026-12-07,marsh,120/124 98/98 141/145 202/206 88/92 160/160 - -
      2026-11-02,marsh,* * * * * * 131/135 170/174
      """,
    "line 3: marsh has no result for * to stand for",
  )
}

test "a * after a withdrawal is refused" with scenarios {
  expect_refusal(
    "list",
    """
      2026-11-02,marsh,100/100 120/120 140/140 160/160 180/180 200/200 220/220 240/240
      2026-11-09,marsh,withdrawn
      2026-11-16,marsh,* * * * * * * 240/244
      """,
    "line 4: marsh has no result for * to stand for",
  )
}

test "a row with * still needs every marker" with scenarios {
  expect_refusal(
    "doubts",
    """
      2026-11-02,bog,120/124 98/98 141/145 202/206 88/92 160/160 - -
      2027-01-25,bog,* * * * * * 131/135
      """,
    "line 3: expected 8 markers as above, but found 7",
  )
}
