// What was first entered for each day of a bundle, and the marks that this leaves in its log.
import time { Date }
import ../share/drying { Weighing, Weighings, Weight }

// The weight that was first entered for a day, and the day when that was done.
pub data FirstEntry { grams: Weight, entered_on: Date }

// By the day that was weighed.
pub type FirstEntries = Map<Date, FirstEntry>

// The record of weighings that were each entered on their own day, and never changed.
pub fn entered_on_time(weighings: Weighings) -> FirstEntries {
  claim every it in weighings {
    result.get(it.day) == FirstEntry { grams: it.grams, entered_on: it.day }
  }

  claim every day, _ in result {
    any it in weighings { it.day == day }
  }

  prove every it in weighings { drying.weight_on(weighings, it.day) == it.grams }
  Map.of(weighings, it => (it.day, FirstEntry { grams: it.grams, entered_on: it.day }))
}

// Each holds what the first entry says: the day when it was made, or its weight.
pub type Mark = entered_late(Date) | first_entered_as(Weight) | erased(Weight)

// A day in a bundle's log. `grams` is none while its weighing is erased.
pub data LogDay { day: Date, grams: Weight?, marks: List<Mark> }

// For claims: whether the day has this mark, in the words of NOTES.md.
pub spec fn has_mark(weighings: Weighings, entries: FirstEntries, day: Date, mark: Mark) -> Bool {
  first = entries.get(day) else return false
  match mark {
    :entered_late(on) => on == first.entered_on and on > day
    :first_entered_as(grams) => grams == first.grams
      and any it in weighings { it.day == day and it.grams != grams }
    :erased(grams) => grams == first.grams and every it in weighings { it.day != day }
  }
}

pub spec fn LogDay.is_true_to(self, weighings: Weighings, entries: FirstEntries) -> Bool {
  @grams == drying.weight_on(weighings, @day)
    and every mark: Mark { @marks.has(mark) == has_mark(weighings, entries, @day, mark) }
}

fn log_day(weighings: Weighings, entries: FirstEntries, day: Date) -> LogDay {
  proved require entries.has(day)
  claim result.day == day and result.is_true_to(weighings, entries)

  first = entries[day]
  grams = drying.weight_on(weighings, day)
  var marks = List<Mark>()
  if first.entered_on > day { marks.push(:entered_late(first.entered_on)) }
  if grams is none {
    marks.push(:erased(first.grams))
  } else if grams != first.grams {
    marks.push(:first_entered_as(first.grams))
  }

  LogDay { day, grams, marks }
}

// Every day that has ever had a weighing, oldest first.
pub fn log(weighings: Weighings, entries: FirstEntries) -> List<LogDay> {
  entries.map((day, _) => log_day(weighings, entries, day)).sorted_by(it => it.day)
}

// Whether there's a mark for the day of the third-last weighing, or for any later day.
pub fn is_altered(weighings: Weighings, entries: FirstEntries) -> Bool {
  spec count = weighings.size
  claim result
    == (count >= 3 and any day: Date {
      day >= weighings[count - 3].day and any mark: Mark { has_mark(weighings, entries, day, mark) }
    })

  // Unless it warns, the last three were each entered by their own day, and no weight for any
  // day since the first of them differs from what was first entered, or is erased.
  claim if count >= 3 and not result {
    every day, first in entries {
      day < weighings[count - 3].day
        or (first.entered_on <= day and weighings.has(Weighing { day, grams: first.grams }))
    }
  }

  [third_last, _, _] = drying.latest(weighings, 3) else return false
  entries.any(
    (day, _) => day >= third_last.day and not log_day(weighings, entries, day).marks.is_empty()
  )
}
