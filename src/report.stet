// Puts the registers' answers into words.
import unicode
import ./register { Reason, Register }
import ./roster { Label, Retirement, Wolf, format_label }

// Every wolf with its samples, the unresolved samples, and the retired labels.
pub fn listing(register: Register) -> Text {
  wolves = register.roster.wolves
  unresolved = register.unresolved()
  retired = register.roster.retirements.map(each => each.wolf.label).sorted()
  [
    section(wolves.size.with_noun("wolf", "wolves"), wolf_rows(register, wolves)),
    section(
      unresolved.size.with_noun("unresolved sample"),
      unresolved.map(each => row(each.name, describe(each.reason))),
    ),
    section(
      retired.size.with_noun("retired label"),
      retired.map(label => row(format_label(label), destination(register, label))),
    ),
  ].join("\n")
}

// What became of a label, or none if it was never issued.
pub fn trail(register: Register, label: Label) -> Text? {
  wolves = register.roster.leads_to(label)
  rows = wolf_rows(register, wolves)
  if wolves.any(wolf => wolf.label == label) {
    return section("{format_label(label)} is in use.", rows)
  }

  // An heir is retired after the label that it replaced, so one pass finds the whole story.
  var followed = Set.of([label]), story = ""
  for retirement in register.roster.retirements {
    if not followed.has(retirement.wolf.label) { continue }
    followed.extend(retirement.heirs)
    story.add("{retirement.date}: {retirement_sentence(register, retirement)}\n")
  }

  if story.is_empty() { return none }
  story + section("{format_label(label)} {destination(register, label)}.", rows)
}

fn retirement_sentence(register: Register, retirement: Retirement) -> Text {
  fate = match retirement.heirs.size {
    0 => "was retired with no wolf to replace it"
    1 => "was merged into {labels(retirement.heirs)}"
    else => "was split into {labels(retirement.heirs)}"
  }

  samples = register.names(retirement.wolf.samples).join(" ")
  "{format_label(retirement.wolf.label)} ({samples}) {fate}."
}

fn destination(register: Register, label: Label) -> Text {
  heirs = register.roster.leads_to(label).map(wolf => wolf.label)
  if heirs.is_empty() { "leads to no wolf" } else { "leads to {labels(heirs)}" }
}

fn describe(reason: Reason) -> Text {
  match reason {
    :too_few_markers => "has too few markers"
    :fits_several(fitted) => "fits {labels(fitted)}"
    :tangled => "can't be placed without some sample fitting two wolves"
  }
}

fn wolf_rows(register: Register, wolves: [Wolf]) -> List<List<Text>> {
  wolves
    .sorted_by(wolf => wolf.label)
    .map(wolf => row(format_label(wolf.label), register.names(wolf.samples).join(" ")))
}

fn labels(numbers: [Label]) -> Text { in_words(numbers.sorted().map(label => format_label(label))) }

fn in_words(items: [Text]) -> Text {
  if items.size <= 2 { return items.join(" and ") }
  "{items[..items.size - 1].join(", ")} and {items[items.size - 1]}"
}

fn row(name: Str, detail: Str) -> List<Text> { [name, detail] }

fn section(title: Str, rows: [List<Text>]) -> Text {
  lines = unicode.format_table(rows, []).lines().map(line => "  {line}\n")
  "{title}\n{lines.join("")}"
}

expect in_words(["W1", "W2", "W3"]) == "W1, W2 and W3"
