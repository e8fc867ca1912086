import ./helpers { notices }

fn after(words: Str) -> Doubts { assess(Register.after(notices(words))) }

fn Doubts.summary(self) -> Text {
  @doubtful
    .map(each => "{each.wolf.label}={each.may_be.map(wolf => wolf.label).sorted()}")
    .join(" ")
}

test "a wolf that's only close to a doubtful one is firm" {
  expect after("a:1111111 b:1111112 c:1111122").firm.map(wolf => wolf.label) == [1, 3]
}

test "a doubtful wolf may be a firm one that comes after it" {
  expect after("a:1111111 b:1111112 c:1111122").summary() == "2=[1, 3]"
}

test "of two wolves that are close, the one with fewer samples is doubtful" {
  expect after("a:1111111 b:1111112 c:1111112").summary() == "1=[2]"
}
