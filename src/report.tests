import ./helpers { notices }

fn compared(words: Str) -> Text { comparison(season.replay(notices(words))) }

test "an empty winter has no wolves" {
  expect compared("").starts_with("The old register counts 0 wolves. The new one counts 0, ")
}

test "wolves are matched one to one, though their numbers differ" {
  // The first wolf is split for a day, so the new register has used two more labels.
  text = compared("a:111111 b:111111 b:222222 b c:333333")
  expect text.contains("The registers agree on every wolf.\n")
  expect text.ends_with("2 wolves matched one to one\n  U1=W2  U2=W4\n")
}

test "an old animal whose samples are all unresolved is one wolf fewer" {
  expect compared("a:111111 a:1-----").contains("""
      -1 U1 has only unresolved samples
        U1 -> unresolved  a
    """)
}

test "swapped tubes are reported, though the head counts agree" {
  text = compared("a:111111 b:111111 c:222222 d:222222 b:222222 d:111111")
  expect text.contains("  0 U1 and U2 are regrouped as W3 and W4\n")
}
