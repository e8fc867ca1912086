import ./doubts { assess }
import ./helpers { doubtful_winter, final_results, thawed_winter }
import ./markers { Markers }
import ./winter

// The lab's row for a rerun. It confirms each reading that's wanted, and finds one for each gap.
fn answer(name: Str, read: Markers, numbers: [Int]) -> Text {
  words = markers.numbers(read).map(number => {
    if not numbers.has(number) { return "*" }
    if read[number - 1] is some(marker) { "{marker.first}/{marker.second}!" } else { "1/1" }
  })

  "9999-12-31,{name},{words.join(" ")}\n"
}

test "a lab that answers every request runs out of them, and leaves no wolf doubtful" (seed: u64) {
  set_time_limit(120s)
  for start in [doubtful_winter(seed), thawed_winter(seed)] {
    var file = winter.format(start), answered = Set<(Request, Bool)>()
    loop {
      all = winter.parse(file)
      register = Register.after(all)
      found = assess(register)
      if found.reruns.is_empty() {
        expect found.doubtful.is_empty()
        break
      }

      for Rerun { sample, numbers } in found.reruns {
        read = final_results(all)[register.name(sample)]
        file.add(answer(register.name(sample), read, numbers))

        // A marker may be wanted once to read it, and once to confirm it.
        for number in numbers {
          expect answered.add((Request { sample, number }, markers.is_read(read, number)))
        }
      }
    }
  }
}
