// The rows that earlier releases saved, and how each is read as today's.
part of state

// ## Bundles from before first entries

pub Bundle is store.Row {
  version = 2

  // A weighing from before first entries were kept counts as entered on its day, as it is now.
  fn upgrade(take old: BundleV1) -> Bundle {
    Bundle {
      owner_id: old.owner_id,
      details: old.details,
      weighings: old.weighings,
      chair_id: old.chair_id,
      first_entries: logbook.entered_on_time(old.weighings),
    }
  }
}

data BundleV1 {
  owner_id: Text,
  details: BundleDetails,
  weighings: Weighings = [],
  chair_id: Text? = none,
}

pub BundleV1 is store.Row

// ## Chairs from before cutting lists

pub Chair is store.Row {
  version = 2

  fn upgrade(take old: ChairV1) -> Chair {
    Chair {
      owner_id: old.owner_id,
      details: ChairDetails { name: old.details.name, list: cutting.uncounted(old.details.parts) },
      joined: old.joined,
    }
  }
}

// Before cutting lists, a chair had just the parts that it needed besides rungs.
type ChosenParts = List<Part> where it.size <= 6, "Choose each part only once."
data ChairDetailsV1 { name: Label, parts: ChosenParts = [:legs, :slats] }
data ChairV1 { owner_id: Text, details: ChairDetailsV1, joined: Joining? = none }

pub ChairV1 is store.Row
