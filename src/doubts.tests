import ./helpers { notices }

pub fn after(words: Str) -> Doubts { assess(Register.after(notices(words))) }

test "only the extra strays raise the top of the range" {
  found = after("a:111---- b:-11---- c:2------")
  expect (found.fewest(), found.most()) == (0, 2)
}
