import ./helpers { notices }

fn after(words: Str) -> List<Stray> { find_strays(Register.after(notices(words))) }

test "a stray has to conflict with every wolf, but with just one sample of each" {
  wolves = "a:1111111 b:111111- c:2222222"
  expect after("{wolves} x:------2").is_empty()
  expect after("{wolves} x:------3") == [Stray { sample: 3, same_as: none }]
}

test "a stray is extra if it only agrees with one that isn't" {
  expect after("a:111---- b:-11---- c:2------").map(stray => stray.same_as) == [none, 0, none]
}
