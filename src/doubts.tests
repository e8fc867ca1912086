import ./helpers { notices }

pub fn after(words: Str) -> Doubts { assess(Register.after(notices(words))) }

test "only the extra strays raise the top of the range" {
  expect after("a:111---- b:-11---- c:2------").certainty == :range(0, 2)
}

test "a poor sample may hide more for as long as it stands, and a blank one doesn't" {
  expect after("a:1111111 b:11111--").certainty == :poor_samples_may_hide_more
  expect after("a:1111111 b:11111-- {each("b", "b:111111-", "b:-------")}").certainty
    == :not_in_doubt
}

test "a range says nothing of poor samples" {
  expect after("a:1111111 b:1111112 c:11111--").certainty == :range(1, 2)
}
