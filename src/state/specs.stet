// For claims: plain descriptions of the saved data. They use no index, and are kept apart from the
// code in lookups.stet that they check.
part of state

// ## What a chair has

pub spec fn Bundle.pieces_for_chair(self, chair_id: Str, part: Part) -> Int {
  if @chair_id == chair_id and @details.part == part { @details.pieces } else { 0 }
}

pub spec fn State.pieces_for_chair(self, chair_id: Str, part: Part) -> Int {
  @bundles.entries().sum(((_, bundle)) => bundle.pieces_for_chair(chair_id, part))
}

pub spec fn State.is_short_of(self, chair_id: Str, list: CuttingList, part: Part) -> Bool {
  list.line(part) is some(line) and @pieces_for_chair(chair_id, part) < (line.count else 1)
}

pub spec fn State.is_dry_enough(
  self,
  chair_id: Str,
  list: CuttingList,
  tolerance: Tolerance,
) -> Bool {
  every number: Int {
    if @bundles.row(number) is some(bundle) and bundle.chair_id == chair_id {
      list.is_green(bundle.details.part) or drying.is_dry(bundle.weighings, tolerance)
    }
  }
}

// ## What a change leaves alone

// Whether the workshop has as many pieces of this part as it had.
pub spec fn State.has_as_many(self, before: State, part: Part) -> Bool {
  @bundles.sum_change(before.bundles, it => it.pieces_of_part(part)) == 0
}

// Whether this is `before` with one bundle replaced, or removed if `bundle` is none.
pub spec fn State.differs_by_bundle(self, before: State, number: Int, bundle: Bundle?) -> Bool {
  identical(self, State { ..before, bundles: @bundles })
    and @bundles.differs_only_at(before.bundles, number)
    and @bundles.row(number) == bundle
}

pub spec fn State.differs_by_chair(self, before: State, id: Str, chair: Chair) -> Bool {
  identical(self, State { ..before, chairs: @chairs })
    and @chairs.differs_only_at(before.chairs, id)
    and @chairs.row(id) == chair
}

// ## What always holds

// What's true of a new workshop, and stays true through every change.
pub spec fn State.is_valid(self) -> Bool {
  @has_no_stray_claims() and @has_no_wet_joints() and @has_no_uncounted_tags()
}

spec fn State.has_no_uncounted_tags(self) -> Bool {
  every number: Int { @bundles.row(number) is none or number <= @last_number }
}

spec fn State.has_no_stray_claims(self) -> Bool {
  every number: Int {
    if @bundles.row(number)?.chair_id is some(id) { @chairs.row(id) is not none }
  }
}

spec fn State.has_no_wet_joints(self) -> Bool {
  every id: Text {
    if @chairs.row(id) is some(chair) and chair.joined is some(joining) {
      @is_dry_enough(id, chair.details.list, joining.tolerance)
    }
  }
}

pub proof fn new_state_is_valid() { claim State {}.is_valid() }
