// Finding things in the saved data. The rules and the mutations share these, so a slip in one would
// be in both, and only its claims or the tests would notice.
part of state

// ## Names

// Whether any account but `user_id` has this name. Old data may share names, so no index is unique.
pub fn State.is_name_taken(self, name: Str, user_id: Str) -> Bool {
  claim result == any id: Text {
    id != user_id
      and @names.row(id) is some(theirs)
      and spelling.is_same_ignoring_case(theirs, name)
  }

  (key, everyone) = (unicode.name_key(name), @names.all().to_list())
  prove every it in everyone { @names.row(it.0) == it.1 }
  everyone.any(((id, theirs)) => id != user_id and unicode.name_key(theirs) == key)
}

// ## Bundles

pub fn Bundle.was_weighed_on(self, day: Date) -> Bool { @weighings.any(it => it.day == day) }

// An erased weighing counts, since its first entry stays.
pub fn Bundle.was_ever_weighed(self) -> Bool {
  claim every day: Date { result or not @first_entries.has(day) }
  claim result or @weighings.is_empty()

  @first_entries.size > 0
}

pub fn Bundle.pieces_of_part(self, part: Part) -> Int {
  if @details.part == part { @details.pieces } else { 0 }
}

pub fn State.bundles_owned_by(self, user_id: Str) -> Int {
  @bundles.count_by(it => it.owner, user_id)
}

pub fn State.chair_of(self, bundle: Bundle) -> Chair? { @chairs.get(try bundle.chair_id) }

pub fn State.is_built(self, bundle: Bundle) -> Bool {
  claim result == (bundle.chair_id is some(id) and @chairs.row(id)?.joined is not none)

  @chair_of(bundle)?.joined is not none
}

// Whether it's claimed for a green line, or was built in for one.
pub fn State.is_green(self, bundle: Bundle) -> Bool {
  claim result
    == (bundle.chair_id is some(id)
      and @chairs.row(id) is some(chair)
      and chair.details.list.is_green(bundle.details.part))

  @chair_of(bundle) is some(chair) and chair.details.list.is_green(bundle.details.part)
}

// ## Chairs

pub fn State.has_claims(self, chair_id: Str) -> Bool {
  claim result == any number: Int { @bundles.row(number)?.chair_id == chair_id }

  @bundles.count_by(it => it.chair, chair_id) > 0
}

pub fn State.claimed_for(self, chair_id: Str) -> List<Claimed> {
  // None of the chair's bundles is left out.
  claim every number: Int {
    if @bundles.row(number)?.chair_id == chair_id {
      any it in result { it.number == number }
    }
  }

  // Each is the chair's, with the part, the pieces and the weighings that are saved for it.
  claim every it in result {
    @bundles.row(it.number) is some(saved)
      and saved.chair_id == chair_id
      and saved.details.part == it.part
      and saved.details.pieces == it.pieces
      and saved.weighings == it.weighings
  }

  // Each comes once, in the order of the tags.
  claim every j in 0..result.size {
    every i in 0..j { result[i].number < result[j].number }
  }

  // So they have all of the chair's pieces.
  claim every part: Part {
    result.sum(it => if it.part == part { it.pieces } else { 0 })
      == @pieces_for_chair(chair_id, part)
  }

  claimed = @bundles.all_with_key(it => it.chair, chair_id).to_list().map(((number, bundle)) => {
    Claimed {
      number,
      part: bundle.details.part,
      pieces: bundle.details.pieces,
      weighings: bundle.weighings,
    }
  })

  prove every part: Part {
    claimed.sum(it => if it.part == part { it.pieces } else { 0 })
      == @pieces_for_chair(chair_id, part)
  } by {
    totals.claimed_pieces_add_up(self, chair_id, part, claimed)
  }

  claimed
}

pub fn State.is_ready(self, chair_id: Str, list: CuttingList) -> Bool {
  claim result
    == (every part: Part { not @is_short_of(chair_id, list, part) }
      and @is_dry_enough(chair_id, list, @settings.tolerance))

  readiness.is_ready(list, @claimed_for(chair_id), @settings.tolerance)
}
