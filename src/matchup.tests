// Each word is an animal, such as `U1=ab`, with a letter for each sample.
fn animals(words: Str) -> List<Animal> {
  words.words().map(word => {
    (label, samples) = word.cut('=')
    Animal { label, samples: (samples else "").char_list().map(letter => "{letter}") }
  })
}

fn labels(side: [Animal]) -> Text { side.map(animal => animal.label).sorted().join("+") }

fn summary(in_old: Str, in_new: Str) -> List<Text> {
  matches = match_up(animals(in_old), animals(in_new))
  matches.map(each => "{labels(each.in_old)}:{labels(each.in_new)}").sorted()
}

test "animals are matched by their samples, even if their labels are swapped" {
  expect summary("1=ab 2=c", "1=c 2=a") == ["1:2", "2:1"]
}

test "a merge, a split and an animal on one side only" {
  expect summary("1=a 2=b 3=cd 4=e", "5=ab 6=c 7=d 8=f") == ["1+2:5", "3:6+7", "4:", ":8"]
}

test "animals that traded samples are one match, though the counts agree" {
  expect summary("1=ab 2=cd", "3=ac 4=bd") == ["1+2:3+4"]
}

type Pen = first | second | third | fourth

fn penned(pens: [Pen?]) -> List<Animal> {
  samples = List.filled_by(pens.size, at => at)
  Pen.all
    .map(pen => Animal {
      label: pen.name,
      samples: samples.filter(at => pens[at] == pen).map(at => "{at}"),
    })
    .filter(animal => not animal.samples.is_empty())
}

fn samples_of(side: [Animal]) -> Set<Text> { Set.of(side.flat_map(animal => animal.samples)) }

test "the matches hold every animal once, and are as small as can be" (
  old_pens: [Pen?; 6],
  new_pens: [Pen?; 6],
) {
  matches = match_up(penned(old_pens), penned(new_pens))
  expect labels(matches.flat_map(each => each.in_old)) == labels(penned(old_pens))
  expect labels(matches.flat_map(each => each.in_new)) == labels(penned(new_pens))
  for at, each in matches {
    members = each.in_old + each.in_new
    for other in matches[..at] {
      expect not samples_of(members).has_any(samples_of(other.in_old + other.in_new))
    }

    var reached: List<Animal> = [members[0]]
    for _ in members {
      reached = members.filter(animal => samples_of(reached).has_any(samples_of([animal])))
    }

    expect reached.size == members.size
  }
}
