// The cases of the `doubts` command, run through the real main.
import server/scenarios { run_command, write_file }
import ./main { expect_report, rows_of, small, small_file, with_tool }

const example_file: Str = embed "../examples/doubts.csv"

test "doubts gives the range, its reasons and the reruns, as README.md shows" with scenarios {
  expect_report("doubts", rows_of(example_file), """
    The register counts 3 wolves. The doubts allow 2 to 4.

    1 doubtful wolf
      W3  may be W1 (marker 7)

    1 stray sample
      fen  may be another wolf

    2 samples to run again
      bog  marker 7
      fen  markers 4 5 6 7 8
    """)
}

// Doubtful wolves

test "doubts asks for the one reading in each wolf that tells two apart" with scenarios {
  expect_report("doubts", small, """
    The register counts 4 wolves. The doubts allow 2 to 4.

    2 doubtful wolves
      W5  may be W4 (marker 7)
      W7  may be W4 (markers 7 8)

    0 stray samples

    5 samples to run again
      bog    markers 7 8
      cabin  markers 2 3 5 6 7 8
      lake   markers 7 8
      ridge  marker 7
      trail  markers 7 8
    """)
}

test "doubts asks for what a doubtful wolf lacks, if it doesn't differ from a firm one"
    with scenarios {
  expect_report(
    "doubts",
    """
      2026-11-01,bog,100/100 120/120 140/140 160/160 180/180 200/200 - - -
      2026-11-02,ridge,- - 140/140 160/160 180/180 200/200 220/220 240/240 260/260
      2026-11-03,lake,- - - 160/160 180/180 200/200 220/220 240/240 260/260
      2026-11-04,road,100/104 120/124 140/144 160/164 180/184 200/204 220/224 240/244 260/264
      """,
    """
      The register counts 3 wolves. The doubts allow 2 to 3.

      1 doubtful wolf
        W1  may be W2 (no difference)

      0 stray samples

      1 sample to run again
        bog  markers 7 8 9
      """,
  )
}

test "doubts lists a sample once, and takes its alleles in either order" with scenarios {
  expect_report(
    "doubts",
    """
      2026-11-01,mid,100/100 120/120 140/140 160/160 180/180 200/200 220/220 244/240
      2026-11-02,east,100/100 120/120 140/140 160/160 180/180 200/200 220/224 240/244
      2026-11-03,west,100/100 120/120 140/140 160/160 180/180 200/200 220/220 240/240
      2026-11-04,west2,100/100 120/120 140/140 160/160 180/180 200/200 220/220 240/240
      """,
    """
      The register counts 3 wolves. The doubts allow 1 to 3.

      2 doubtful wolves
        W1  may be W3 (marker 8)
        W2  may be W3 (markers 7 8)

      0 stray samples

      4 samples to run again
        east   markers 7 8
        mid    marker 8
        west   markers 7 8
        west2  markers 7 8
      """,
  )
}

// Lost alleles

test "two samples that may have lost the same allele don't make a firm wolf" with scenarios {
  expect_report(
    "doubts",
    """
      2026-11-01,a1,1/1 1/1 1/1 1/1 1/1 1/1 1/1 1/2
      2026-11-02,a2,1/1 1/1 1/1 1/1 1/1 1/1 1/1 1/2
      2026-11-03,b1,1/1 1/1 1/1 1/1 1/1 1/1 1/1 1/1
      2026-11-04,b2,1/1 1/1 1/1 1/1 1/1 1/1 1/1 1/1
      """,
    """
      The register counts 2 wolves. The doubts allow 1 to 2.

      1 doubtful wolf
        W2  may be W1 (marker 8)

      0 stray samples

      2 samples to run again
        b1  marker 8
        b2  marker 8
      """,
  )
}

test "three samples rule out a lost allele, and two don't" with scenarios {
  expect_report(
    "doubts",
    """
      2026-11-01,a1,100/100 120/120 140/140 160/160 180/180 200/200 220/220 240/244
      2026-11-02,a2,100/100 120/120 140/140 160/160 180/180 200/200 220/220 240/244
      2026-11-03,b1,100/100 120/120 140/140 160/160 180/180 200/200 220/220 240/240
      2026-11-04,b2,100/100 120/120 140/140 160/160 180/180 200/200 220/220 240/240
      2026-11-05,c1,100/108 128/132 148/152 168/172 188/192 208/212 228/232 248/252
      2026-11-06,c2,100/108 128/132 148/152 168/172 188/192 208/212 228/232 248/252
      2026-11-07,d1,100/108 128/132 148/152 168/172 188/192 208/212 228/232 252/252
      2026-11-08,d2,100/108 128/132 148/152 168/172 188/192 208/212 228/232 252/252
      2026-11-09,d3,100/108 128/132 148/152 168/172 188/192 208/212 228/232 252/252
      """,
    """
      The register counts 4 wolves. The doubts allow 3 to 4.

      1 doubtful wolf
        W2  may be W1 (marker 8)

      0 stray samples

      2 samples to run again
        b1  marker 8
        b2  marker 8
      """,
  )
}

test "each of two wolves may have lost an allele" with scenarios {
  expect_report(
    "doubts",
    """
      2026-11-01,east,100/100 120/120 140/140 160/160 180/180 200/200 220/224 240/240
      2026-11-02,west,100/100 120/120 140/140 160/160 180/180 200/200 220/220 244/240
      2026-11-03,north,100/100 120/120 140/140 160/160 180/180 200/200 228/228 248/248
      """,
    """
      The register counts 3 wolves. The doubts allow 2 to 3.

      1 doubtful wolf
        W2  may be W1 (markers 7 8)

      0 stray samples

      2 samples to run again
        east  markers 7 8
        west  markers 7 8
      """,
  )
}

test "doubts only asks for a reading that's borne out if it may have lost an allele"
    with scenarios {
  expect_report(
    "doubts",
    """
      2026-11-01,a1,100/100 120/120 140/140 160/160 180/180 200/200 220/220 240/240
      2026-11-02,a2,100/100 120/120 140/140 160/160 180/180 200/200 220/220 240/240
      2026-11-03,b1,100/100 120/120 140/140 160/160 180/180 200/200 220/220 240/244
      2026-11-04,b2,100/100 120/120 140/140 160/160 180/180 200/200 220/220 240/244
      2026-11-05,odd,100/100 120/120 140/144 160/160 180/180 200/200 220/220 240/240
      2026-11-06,c1,100/108 120/128 140/148 160/168 180/188 200/208 220/228 240/248
      2026-11-07,c2,100/108 120/128 140/148 160/168 180/188 200/208 220/228 -
      2026-11-08,c3,100/108 120/128 140/148 160/168 180/188 200/208 220/228 -
      2026-11-09,d1,- 120/128 140/148 160/168 180/188 200/208 220/228 240/252
      2026-11-10,d2,100/108 - 140/148 160/168 180/188 200/208 220/228 240/252
      """,
    """
      The register counts 5 wolves. The doubts allow 2 to 5.

      3 doubtful wolves
        W2  may be W1 (marker 8)
        W3  may be W1 (marker 3)
        W4  may be W5 (marker 8)

      0 stray samples

      6 samples to run again
        a1   markers 3 8
        a2   markers 3 8
        c1   marker 8
        c2   marker 8
        c3   marker 8
        odd  marker 3
      """,
  )
}

test "a difference is clear if it would take a lost allele in each wolf" with scenarios {
  expect_report(
    "doubts",
    """
      2026-11-02,a1,100/100 120/120 140/140 160/160 180/180 200/200 220/220 240/240
      2026-11-03,a2,100/100 120/120 140/140 160/160 180/180 200/200 220/220 240/240
      2026-11-04,b1,100/100 120/120 140/140 160/160 180/180 200/200 220/220 244/244
      2026-11-05,b2,100/100 120/120 140/140 160/160 180/180 200/200 220/220 244/244
      """,
    """
      The register counts 2 wolves. The count isn't in doubt.

      0 doubtful wolves

      0 stray samples

      0 samples to run again
      """,
  )
}

// Unresolved, stray and poor samples

test "doubts asks for the markers that would place a sample that fits several wolves"
    with scenarios {
  expect_report(
    "doubts",
    """
      2026-11-01,p,100/100 120/120 140/140 160/160 180/180 200/200 220/220 240/240 260/260 280/280
      2026-11-02,q,100/100 120/120 140/140 160/160 180/180 200/200 220/224 240/244 260/260 280/280
      2026-11-03,r,100/100 120/120 140/140 160/160 180/180 200/200 220/220 240/240 260/264 280/284
      2026-11-04,fen,100/100 120/120 140/140 160/160 180/180 200/200 - - - -
      2026-11-05,moor,100/100 120/120 140/140 160/160 180/180 200/200 220/220 240/240 - -
      """,
    """
      The register counts 3 wolves. The doubts allow 1 to 3.

      2 doubtful wolves
        W2  may be W1 (markers 7 8)
        W3  may be W1 (markers 9 10)

      0 stray samples

      5 samples to run again
        fen   markers 7 8 9 10
        moor  markers 9 10
        p     markers 7 8 9 10
        q     markers 7 8
        r     markers 9 10
      """,
  )
}

test "doubts lists the strays, and counts those that may be another wolf" with scenarios {
  expect_report(
    "doubts",
    """
      2026-11-01,den,100/100 120/120 140/140 160/160 180/180 200/200 220/220 240/240
      2026-11-02,x,100/104 120/124 - - - - - -
      2026-11-03,y,100/104 120/124 140/144 - - - - -
      2026-11-04,z,100/104 120/128 - - - - - -
      2026-11-05,v,100/104 - - - - - - -
      2026-11-06,near,100/100 120/120 140/140 - - - - -
      2026-11-07,blank,- - - - - - - -
      """,
    """
      The register counts 1 wolf. The doubts allow 1 to 3.

      0 doubtful wolves

      4 stray samples
        v  may be the same as y
        x  may be the same as y
        y  may be another wolf
        z  may be another wolf

      5 samples to run again
        near  markers 4 5 6 7 8
        v     markers 2 3 4 5 6 7 8
        x     markers 3 4 5 6 7 8
        y     markers 4 5 6 7 8
        z     markers 3 4 5 6 7 8
      """,
  )
}

test "doubts asks for poor samples that agree with a wolf, but not for blank ones" with scenarios {
  expect_report(
    "doubts",
    """
      2026-11-01,a,100/100 120/120 140/140 160/160 180/180 200/200 - -
      2026-11-02,x,100/100 120/120 140/140 - - - 220/220 240/240
      2026-11-03,y,100/100 120/120 140/140 - - - 224/224 244/244
      2026-11-04,blank,- - - - - - - -
      2026-11-05,gone,100/100 - - - - - - -
      2026-11-06,gone,withdrawn
      """,
    """
      The register counts 1 wolf. Poor samples may hide more.

      0 doubtful wolves

      0 stray samples

      2 samples to run again
        x  markers 4 5 6
        y  markers 4 5 6
      """,
  )
}

// What settles a doubt

test "doubts forgets a result that was corrected or withdrawn" with scenarios {
  expect_report(
    "doubts",
    """
      2026-11-01,a,100/100 120/120 140/140 160/160 180/180 200/200 220/220 240/240
      2026-11-02,b,100/100 120/120 140/140 160/160 180/180 200/200 220/220 240/244
      2026-11-03,c,100/104 120/124 - - - - - -
      2026-11-04,b,100/100 120/120 140/140 160/160 180/180 200/200 220/220 240/240
      2026-11-05,c,withdrawn
      """,
    """
      The register counts 1 wolf. The count isn't in doubt.

      0 doubtful wolves

      0 stray samples

      0 samples to run again
      """,
  )
}

test "the reruns that doubts asked for settle the count" with scenarios {
  expect_report(
    "doubts",
    """
      2026-11-02,ridge,120/124 98/98 141/145 202/206 88/92 160/160 131/135 170/174
      2026-11-09,lake,120/124 98/98 141/145 202/206 88/92 160/160 135/135 170/174
      2026-11-16,road,124/128 98/102 141/141 202/202 88/88 160/164 131/131 174/178
      2027-01-25,ridge,* * * * * * 131/135 *
      2027-01-25,lake,* * * * * * 131/135 *
      """,
    """
      The register counts 2 wolves. The count isn't in doubt.

      0 doubtful wolves

      0 stray samples

      0 samples to run again
      """,
  )
}

test "a repeated row settles nothing by itself" with scenarios {
  with_tool(() => {
    again = "2027-01-25,lake,* * * * * * 135/135 *\n2027-01-25,ridge,* * * * * * 131/135 *\n"
    write_file("small.csv", small_file)
    write_file("again.csv", small_file + again)
    expect run_command("doubts --file again.csv") == run_command("doubts --file small.csv")
  })
}

test "confirming the readings that doubts asked for settles the count" with scenarios {
  expect_report(
    "doubts",
    """
      {small}
      2027-01-25,lake,* * * * * * 135/135! *
      2027-01-25,ridge,* * * * * * 131/135! *
      2027-01-25,trail,* * * * * * 131/131! *
      2027-01-25,cabin,withdrawn
      """,
    """
      The register counts 4 wolves. The count isn't in doubt.

      0 doubtful wolves

      0 stray samples

      1 sample to run again
        bog  markers 7 8
      """,
  )
}

test "doubts asks again for a reading that has lost its !" with scenarios {
  expect_report(
    "doubts",
    """
      2026-11-01,a,100/100 120/120 140/140 160/160 180/180 200/200 220/220 240/244!
      2026-11-02,b,100/100 120/120 140/140 160/160 180/180 200/200 220/220 240/248!
      2026-11-03,a,* * * * * * * *
      2026-11-04,b,* * * * * * * 240/248
      """,
    """
      The register counts 2 wolves. The doubts allow 1 to 2.

      1 doubtful wolf
        W2  may be W1 (marker 8)

      0 stray samples

      1 sample to run again
        b  marker 8
      """,
  )
}
