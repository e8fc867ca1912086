// Puts the registers' answers into words.
import unicode
import ./doubts { Certainty, assess }
import ./firmness { Doubtful }
import ./invent { Invented }
import ./matchup { Match }
import ./register { Reason, Register }
import ./roster { Label, Retirement, Wolf, format_label }
import ./season { Season }
import ./strays { Stray }

const pairs_per_line = 8

pub fn introduction(invented: Invented) -> Text {
  wolves = invented.head_count().with_noun("wolf", "wolves")
  "In this invented winter, {wolves} left {invented.wolf_of.size.with_noun("sample")}.\n"
}

// The two head counts, and the animals that account for the difference.
pub fn comparison(season: Season) -> Text {
  matches = matchup.match_up(season.old_animals, season.register.animals())
  differing = matches.filter(each => not each.is_agreed())
  [
    head_counts(season),
    differences(differing),
    history(season.register),
    agreements(matches.filter(each => each.is_agreed())),
  ].join("\n")
}

fn head_counts(season: Season) -> Text {
  var rows: List<List<Text>> = [["", "old", "new", "difference"]]
  for count in season.head_counts {
    difference = signed(count.in_new - count.in_old)
    rows.push(["{count.month}", "{count.in_old}", "{count.in_new}", difference])
  }

  old_total = season.old_animals.size.with_noun("wolf", "wolves")
  new_total = season.register.roster.wolves.size.with_commas()
  unresolved = season.register.unresolved().size.with_noun("sample")
  "The old register counts {old_total}. The new one counts {new_total}, "
    + "and leaves {unresolved} unresolved.\n\n"
    + section("Head counts at the end of each month", rows, [:left, :right, :right, :right])
}

fn differences(matches: [Match]) -> Text {
  if matches.is_empty() { return "The registers agree on every wolf.\n" }
  blocks = matches
    .sorted_by(each => -each.difference())
    .map(each => section("{signed(each.difference())} {headline(each)}", sample_rows(each)))
  "Where they differ\n{indented(blocks.join(""))}"
}

fn headline(each: Match) -> Text {
  in_old = in_words(each.in_old.map(animal => animal.label))
  in_new = in_words(each.in_new.map(animal => animal.label))
  match (each.in_old.size, each.in_new.size) {
    (_, 0) => "{in_old} has only unresolved samples"
    (0, _) => "{in_new} isn't in the old register"
    (1, count) => "{in_old} is {count} wolves: {in_new}"
    (_, 1) => "{in_old} are one wolf: {in_new}"
    else => "{in_old} are regrouped as {in_new}"
  }
}

// Shows where each old animal's samples are in the new register.
fn sample_rows(each: Match) -> List<List<Text>> {
  var rows = List<List<Text>>()
  for animal in each.in_old {
    var left = animal.samples.sorted()
    for wolf in each.in_new {
      moved = left.filter(sample => wolf.samples.has(sample))
      if not moved.is_empty() {
        rows.push(row("{animal.label} -> {wolf.label}", moved.join(" ")))
      }

      left.retain(sample => not moved.has(sample))
    }

    if not left.is_empty() {
      rows.push(row("{animal.label} -> unresolved", left.join(" ")))
    }
  }

  rows
}

fn history(register: Register) -> Text {
  lines = register.roster.retirements.map(retirement => retirement_line(register, retirement))
  if lines.is_empty() { return "The new register never merged or split a wolf.\n" }
  "Labels that the new register retired\n{indented(lines.join(""))}"
}

fn agreements(matches: [Match]) -> Text {
  pairs = matches.map(each => "{each.in_old[0].label}={each.in_new[0].label}")
  title = "{matches.size.with_noun("wolf", "wolves")} matched one to one"
  section(title, pairs.chunks(pairs_per_line).map(line => copy line))
}

fn signed(number: Int) -> Text {
  if number > 0 { "+{number}" } else { "{number}" }
}

// Every wolf with its samples, the unresolved samples, and the retired labels.
pub fn listing(register: Register) -> Text {
  wolves = register.roster.wolves
  unresolved = register.unresolved()
  retired = register.roster.retirements.map(each => each.wolf.label).sorted()
  [
    section(wolves.size.with_noun("wolf", "wolves"), wolf_rows(register, wolves)),
    section(
      unresolved.size.with_noun("unresolved sample"),
      unresolved.map(each => row(each.name, describe(each.reason))),
    ),
    section(
      retired.size.with_noun("retired label"),
      retired.map(label => row(format_label(label), destination(register, label))),
    ),
  ].join("\n")
}

// The range of head counts that the doubts allow, the doubts themselves, and what would settle
// them.
pub fn doubts(register: Register) -> Text {
  found = assess(register)
  count = register.roster.wolves.size.with_noun("wolf", "wolves")
  [
    "The register counts {count}. {how_sure(found.certainty)}\n",
    section(
      found.doubtful.size.with_noun("doubtful wolf", "doubtful wolves"),
      found.doubtful.sorted_by(each => each.wolf.label).map(each => doubtful_row(each)),
    ),
    section(
      found.strays.size.with_noun("stray sample"),
      found.strays.map(stray => stray_row(register, stray)).sorted(),
    ),
    section(
      "{found.reruns.size.with_noun("sample")} to run again",
      found.reruns
        .map(each => row(register.name(each.sample), marker_numbers(each.numbers)))
        .sorted(),
    ),
  ].join("\n")
}

fn how_sure(certainty: Certainty) -> Text {
  match certainty {
    :not_in_doubt => "The count isn't in doubt."
    :poor_samples_may_hide_more => "Poor samples may hide more."
    :range(fewest, most) => "The doubts allow {fewest.with_commas()} to {most.with_commas()}."
  }
}

test how_sure {
  :not_in_doubt               => "The count isn't in doubt."
  :poor_samples_may_hide_more => "Poor samples may hide more."
  :range(999, 1001)           => "The doubts allow 999 to 1,001."
}

fn doubtful_row(doubtful: Doubtful) -> List<Text> {
  choices = doubtful.may_be.sorted_by(firm => firm.label).map(firm => {
    differences = doubtful.wolf.differences(firm)
    detail = if differences.is_empty() { "no difference" } else { marker_numbers(differences) }
    "{format_label(firm.label)} ({detail})"
  })

  row(format_label(doubtful.wolf.label), "may be {choices.join(" or ")}")
}

fn stray_row(register: Register, stray: Stray) -> List<Text> {
  guess = if stray.same_as is some(extra) {
    "the same as {register.name(extra)}"
  } else {
    "another wolf"
  }

  row(register.name(stray.sample), "may be {guess}")
}

fn marker_numbers(numbers: [Int]) -> Text {
  noun = if numbers.size == 1 { "marker" } else { "markers" }
  "{noun} {numbers.map(number => "{number}").join(" ")}"
}

// What became of a label, or none if it was never issued.
pub fn trail(register: Register, label: Label) -> Text? {
  wolves = register.roster.leads_to(label)
  rows = wolf_rows(register, wolves)
  if wolves.any(wolf => wolf.label == label) {
    return section("{format_label(label)} is in use.", rows)
  }

  // An heir is retired after the label that it replaced, so the story can be told in one pass.
  var mentioned = Set.of([label]), story = ""
  for retirement in register.roster.retirements {
    if not retirement.wolf.known_as.has(label) { continue }
    story.add(takeover_line(mentioned, retirement.wolf) + retirement_line(register, retirement))
    mentioned.extend(retirement.heirs)
  }

  if story.is_empty() { return none }
  for wolf in wolves.sorted_by(each => each.label) { story.add(takeover_line(mentioned, wolf)) }
  story + section("{format_label(label)} {destination(register, label)}.", rows)
}

// A label only reaches a wolf that's nobody's heir if that wolf later held a retired one's sample.
fn takeover_line(mentioned: Set<Label>, wolf: Wolf) -> Text {
  if mentioned.has(wolf.label) { return "" }
  "later       {format_label(wolf.label)} took over a sample from a wolf above\n"
}

fn retirement_line(register: Register, retirement: Retirement) -> Text {
  fate = match retirement.heirs.size {
    0 => "was left with no samples"
    1 => "merged into {labels(retirement.heirs)}"
    else => "split into {labels(retirement.heirs)}"
  }

  causes = register.causes_of(retirement)
    .map(change => { "{register.name(change.sample)} was {change.kind.name}" })

  reason = if causes.is_empty() { "" } else { " when {in_words(causes)}" }
  "{retirement.date}  {format_label(retirement.wolf.label)} {fate}{reason}\n"
}

fn destination(register: Register, label: Label) -> Text {
  heirs = register.roster.leads_to(label).map(wolf => wolf.label)
  if heirs.is_empty() { "leads to no wolf" } else { "leads to {labels(heirs)}" }
}

fn describe(reason: Reason) -> Text {
  match reason {
    :too_few_markers => "has too few markers"
    :fits_several(fitted) => "fits {labels(fitted)}"
    :tangled => "can't be placed without some sample fitting two wolves"
  }
}

fn wolf_rows(register: Register, wolves: [Wolf]) -> List<List<Text>> {
  wolves
    .sorted_by(wolf => wolf.label)
    .map(wolf => row(format_label(wolf.label), register.names(wolf.samples).join(" ")))
}

fn labels(numbers: [Label]) -> Text { in_words(numbers.sorted().map(label => format_label(label))) }

fn in_words(items: [Text]) -> Text {
  if items.size <= 2 { return items.join(" and ") }
  "{items[..items.size - 1].join(", ")} and {items[items.size - 1]}"
}

fn row(name: Str, detail: Str) -> List<Text> { [name, detail] }

fn section(title: Str, rows: [List<Text>], alignments: [unicode.Align] = []) -> Text {
  "{title}\n{indented(unicode.format_table(rows, alignments))}"
}

fn indented(text: Str) -> Text { text.lines().map(line => "  {line}\n").join("") }

expect in_words(["W1", "W2", "W3"]) == "W1, W2 and W3"
