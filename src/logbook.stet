// What was first entered for each day of a bundle.
import time { Date }
import ../share/drying { Weighings, Weight }

// The weight that was first entered for a day, and the day when that was done.
pub data FirstEntry { grams: Weight, entered_on: Date }

// By the day that was weighed.
pub type FirstEntries = Map<Date, FirstEntry>

// The record of weighings that were each entered on their own day, and never changed.
pub fn entered_on_time(weighings: Weighings) -> FirstEntries {
  Map.of(weighings, it => (it.day, FirstEntry { grams: it.grams, entered_on: it.day }))
}
