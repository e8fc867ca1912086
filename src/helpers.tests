import time
import ./markers
import ./winter { News, Notice }

pub fn day(number: Int) -> time.Date {
  time.Date.of(2026, 11, 1)?.plus_days(number) else panic("that's a date")
}

// Each character is a marker, which is a digit for its two alleles or else `-`.
pub fn panel(digits: Str) -> markers.Markers {
  digits.bytes.map(c => c.to_digit(10).map(n => markers.Marker { first: n, second: n }))
}

// Makes one notice a day from words such as `a:111111-`. A word with no markers withdraws a sample.
pub fn notices(words: Str) -> List<Notice> {
  var all = List<Notice>()
  for word in words.words() {
    (sample, digits) = word.cut(':')
    news: News = if digits is some(text) { :reported(panel(text)) } else { :withdrawn }
    all.push(Notice { date: day(all.size), sample, news })
  }

  all
}
