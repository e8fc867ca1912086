// Feeds the same winter to both registers.
import time
import ./legacy { Animal, OldRegister }
import ./register { Register }
import ./winter { Notice }

pub data HeadCount { month: time.YearMonth, in_old: Size, in_new: Size }

// Both registers at the end of the winter, and their counts after each month that had a notice.
pub data Season { old_animals: List<Animal>, register: Register, head_counts: List<HeadCount> }

// The notices are in order of date.
pub fn replay(notices: [Notice]) -> Season {
  claim result.register.ledger.received == notices

  var old_register = OldRegister.open(), register = Register.new(), head_counts = List<HeadCount>()
  months = notices.chunks_by(notice => month_of(notice))
  for at, month in months {
    invariant register.ledger.received == months[..at].flat_map(each => each)

    for notice in month {
      match notice.news {
        :reported(read) => old_register.file(notice.sample, legacy.lengths(read))
        :withdrawn => old_register.withdraw(notice.sample)
      }
    }

    register.receive_days(month)
    head_counts.push(HeadCount {
      month: month_of(month[0]),
      in_old: old_register.animals().size,
      in_new: register.roster.wolves.size,
    })
  }

  Season { old_animals: old_register.animals(), register, head_counts }
}

fn month_of(notice: Notice) -> time.YearMonth {
  time.YearMonth { year: notice.date.year, month: notice.date.month }
}
