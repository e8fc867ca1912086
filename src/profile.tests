import ./helpers { notices }

fn profiles(words: Str) -> List<Profile> { ranked(Register.after(notices(words))) }

fn labels(words: Str) -> List<Label> { profiles(words).map(profile => profile.label) }

test "wolves go by their samples, then by their fullness, then by their first name" {
  expect labels("a:11111111 b:222222-- c:222222--") == [2, 1]
  expect labels("a:1111111- b:1111111- c:2222222- d:-2222222") == [2, 1]

  // The first name is the one that sorts first, though it came last and is the least complete.
  expect labels("b:1111111 c:1111111 z:2222222 a:222222-") == [2, 1]
}

test "a profile has the markers of all of its samples" {
  [first, second] = profiles("a:1111111-- b:111111-1- c:211111222") else panic("there are two")
  expect first.differences(second) == [1, 7, 8]
  expect second.differences(first) == [1, 7, 8]
}

fn are_well_apart(words: Str) -> Bool {
  [first, second] = profiles(words) else panic("there are two wolves")
  expect first.is_well_apart(second) == second.is_well_apart(first)
  first.is_well_apart(second)
}

test are_well_apart {
  "a:111111---- b:----111111"                         => false
  "a:1111111 b:1111122"                               => true
  "a:1111111 b:1111112"                               => false
  "a:1111111 b:1111111 c:1111112"                     => false
  "a:1111111 b:1111111 c:1111112 d:1111112"           => true

  // Each wolf has two samples, but b lacks the marker that tells them apart.
  "a:11111111 b:-11111-1 c:1111112- d:1111112-"       => false

  // 1/1 or 2/2 may be half of x, until three samples have it. 3/3 can't be.
  "a:111111x b:111111x c:1111112 d:1111112"           => false
  "a:111111x b:111111x c:1111113 d:1111113"           => true
  "a:111111x b:111111x c:1111111 d:1111111 e:1111111" => true
  "a:111111x c:1111111 d:1111111 e:1111111"           => false

  // Such markers don't count, unless the wolves differ at four in all.
  "a:1111xx1 b:111111x"                               => false
  "a:1111xx1 b:1111112"                               => false
  "a:1111x11 b:1111122"                               => true
  "a:111xxx1 b:111111x"                               => true
}
