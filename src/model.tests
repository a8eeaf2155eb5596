// A slow, plain workshop, written from the rules in SPEC.md, NOTES.md and README.md. It shares no
// code with the server, so don't have it call any. Days count from March 1, 2027, and weights are
// in tenths of a gram.
import ../share/parts { Part }

pub type Person = ann | bo | maker

pub data Entered { day: Int, tenths: Int, on: Int }

// A bundle's number is its position plus one. What's removed stays in its list.
pub data ModelBundle {
  owner: Person,
  part: Part,
  pieces: Int,
  wood: Text = "Ash",
  weights: Map<Int, Int> = Map(),  // by day
  history: List<Entered> = [],     // every weight that was ever entered, in the order of entry
  gains: List<Int> = [],           // each day when it gained pieces, having had a weighing
  chair: Int? = none,
  spares: (Int, Int)? = none,  // their position, and how many there were
  spare_of: Int? = none,
  is_removed: Bool = false,
}

pub data ModelLine { part: Part, count: Int?, is_green: Bool }

pub data ModelChair {
  owner: Person,
  lines: List<ModelLine>,
  joined_on: Int? = none,
  kept_tolerance: Int? = none,
  is_removed: Bool = false,
}

pub data Model {
  bundles: List<ModelBundle> = [],
  chairs: List<ModelChair> = [],
  tolerance: Int = 20,
  days_between: Int = 3,
  today: Int = 0,
}

// Bundles and chairs are given by their positions.
pub type Action =
  | label(part: Part, pieces: Int)
  | recount(bundle: Int, pieces: Int)
  | repart(bundle: Int, part: Part)
  | rewood(bundle: Int, wood: Text)
  | weigh(bundle: Int, day: Int, tenths: Int)
  | correct(bundle: Int, day: Int, tenths: Int)
  | erase(bundle: Int, day: Int)
  | remove_bundle(bundle: Int)
  | tie(bundle: Int, into: Int)
  | start_chair(lines: List<ModelLine>)
  | relist(chair: Int, lines: List<ModelLine>)
  | claim_for(bundle: Int, chair: Int)
  | release(bundle: Int, chair: Int)
  | join(chair: Int)
  | remove_chair(chair: Int)
  | configure(tolerance: Int, days_between: Int)

pub fn Model.allows(self, who: Person, action: Action) -> Bool {
  match action {
    :label(_, _) => who is :maker or @rack().count(at => @bundles[at].owner == who) < 1000
    :recount(at, pieces) =>
      @may_change(who, at) and (@may_retag(who, at) or pieces <= @bundles[at].pieces)
    :repart(at, part) => @may_change(who, at) and (@may_retag(who, at) or part == @bundles[at].part)
    :rewood(at, wood) =>
      @may_change(who, at) and (@may_retag(who, at) or plain(wood) == plain(@bundles[at].wood))
    :start_chair(_) =>
      who is :maker or @standing().count(chair => @chairs[chair].owner == who) < 1000
    :relist(chair, _) => @may_change_chair(who, chair)
    :weigh(at, day, _) =>
      @may_change(who, at) and day <= @today and not @bundles[at].weights.has(day)
    :correct(at, day, _) | :erase(at, day) => @may_change(who, at) and @bundles[at].weights.has(day)
    :remove_bundle(at) => @is_free(who, at)
    :tie(at, into) => @offered(who, at).has(into)
      and @bundles[at].pieces + @bundles[into].pieces < 1000
      and @may_retag(who, into)
    :claim_for(at, chair) => @is_free(who, at) and @may_change_chair(who, chair)
    :release(at, chair) => @may_change(who, at) and @bundles[at].chair == chair
    :join(chair) => @may_change_chair(who, chair) and @is_ready(chair) and @may_take(who, chair)
    :remove_chair(chair) =>
      @may_change_chair(who, chair) and @claimed(chair).all(at => @may_change(who, at))
    :configure(_, _) => who is :maker
  }
}

pub fn Model.apply(edit self, who: Person, action: Action) {
  match action {
    :label(part, pieces) => @bundles.push(ModelBundle { owner: who, part, pieces })
    :recount(at, pieces) => @add_pieces(at, pieces - @bundles[at].pieces)
    :repart(at, part) => @bundles[at].part = part
    :rewood(at, wood) => @bundles[at].wood = wood
    :weigh(at, day, tenths) | :correct(at, day, tenths) => {
      @bundles[at].weights[day] = tenths
      @bundles[at].history.push(Entered { day, tenths, on: @today })
    }
    :erase(at, day) => @bundles[at].weights.retain((other, _) => other != day)
    :remove_bundle(at) => @bundles[at].is_removed = true
    :tie(at, into) => {
      @add_pieces(into, @bundles[at].pieces)
      @bundles[at].is_removed = true
    }
    :start_chair(lines) => @chairs.push(ModelChair { owner: who, lines })
    :relist(chair, lines) => @chairs[chair].lines = lines
    :claim_for(at, chair) => @bundles[at].chair = chair
    :release(at, _) => @bundles[at].chair = none
    :join(chair) => {
      @take_pieces(chair)
      @chairs[chair].joined_on = @today
      @chairs[chair].kept_tolerance = @tolerance
    }
    :remove_chair(chair) => {
      for at in @claimed(chair) { @bundles[at].chair = none }
      @chairs[chair].is_removed = true
    }
    :configure(tolerance, days_between) => {
      @tolerance = tolerance
      @days_between = days_between
    }
  }
}

// ## Bundles

fn Model.add_pieces(edit self, at: Int, more: Int) {
  @bundles[at].pieces += more
  if more > 0 and not @bundles[at].history.is_empty() { @bundles[at].gains.push(@today) }
}

pub fn Model.rack(self) -> List<Int> {
  List.filled_by(@bundles.size, at => at).filter(at => not @bundles[at].is_removed)
}

pub fn Model.may_change(self, who: Person, at: Int) -> Bool {
  bundle = @bundles[at]
  not bundle.is_removed and not @is_built(at) and (who is :maker or who == bundle.owner)
}

// Whether they can say that it holds wood which its log knows nothing of.
fn Model.may_retag(self, who: Person, at: Int) -> Bool {
  who is :maker or @bundles[at].history.is_empty()
}

pub fn Model.is_free(self, who: Person, at: Int) -> Bool {
  @may_change(who, at) and @bundles[at].chair is none
}

// The bundles that someone can pick to tie this one into.
pub fn Model.offered(self, who: Person, at: Int) -> List<Int> {
  if not @is_free(who, at) { return [] }
  @rack().filter(other => other != at and @may_change(who, other) and @kind(other) == @kind(at))
}

fn Model.kind(self, at: Int) -> (Person, Part, Text) {
  (@bundles[at].owner, @bundles[at].part, plain(@bundles[at].wood))
}

fn plain(wood: Str) -> Text { wood.trim().lower_ascii() }

pub fn Model.is_built(self, at: Int) -> Bool {
  @bundles[at].chair is some(chair) and @chairs[chair].joined_on is not none
}

pub fn Model.is_green(self, at: Int) -> Bool {
  chair = @bundles[at].chair else return false
  @chairs[chair].lines.any(it => it.part == @bundles[at].part and it.is_green)
}

pub fn Model.tolerance_for(self, at: Int) -> Int {
  chair = @bundles[at].chair else return @tolerance
  @chairs[chair].kept_tolerance else @tolerance
}

// How far apart its last `count` weighings are, if it has that many.
fn Model.apart(self, at: Int, count: Int) -> Int? {
  newest_first = @bundles[at].weights.keys().sorted().reversed()
  if newest_first.size < count { return none }
  weights = newest_first[..count].filter_map(day => @bundles[at].weights.get(day)).sorted()
  weights[count - 1] - weights[0]
}

pub fn Model.stage(self, at: Int) -> Str {
  if @apart(at, 3) is some(apart) and apart <= @tolerance_for(at) { return "dry" }
  if @apart(at, 2) is some(apart) and apart <= @tolerance_for(at) { return "nearly_dry" }
  if @bundles[at].weights.is_empty() { "unweighed" } else { "drying" }
}

pub fn Model.days_left(self, at: Int) -> Int {
  last_day = @bundles[at].weights.keys().max() else return 0
  last_day + @days_between - @today
}

pub fn Model.logged_days(self, at: Int) -> List<Int> {
  var days = List<Int>()
  for it in @bundles[at].history {
    if not days.has(it.day) { days.push(it.day) }
  }

  days.sorted()
}

pub fn Model.marks(self, at: Int, day: Int) -> List<Text> {
  first = @bundles[at].history.first_where(it => it.day == day) else return []
  now = @bundles[at].weights.get(day)
  var marks = List<Text>()
  if first.on > day { marks.push("late {first.on}") }
  if now is some(tenths) and tenths != first.tenths { marks.push("first {first.tenths}") }
  if now is none { marks.push("erased {first.tenths}") }
  marks
}

// This and the other warnings are only asked of a dry bundle.
pub fn Model.is_altered(self, at: Int) -> Bool {
  third_last = @bundles[at].weights.keys().sorted().reversed()[2]
  @logged_days(at).any(day => day >= third_last and not @marks(at, day).is_empty())
}

pub fn Model.days_unweighed(self, at: Int) -> Int? {
  days = @today - @bundles[at].weights.keys().sorted().reversed()[0]
  if days >= 15 { days } else { none }
}

pub fn Model.unweighed_gain(self, at: Int) -> Int? {
  day = try @bundles[at].gains.last()
  if @bundles[at].weights.keys().any(it => it > day) { none } else { day }
}

pub fn Model.is_losing_weight(self, at: Int) -> Bool {
  days = @bundles[at].weights.keys().sorted().reversed()
  (first, last) = (@bundles[at].weights[days[2]], @bundles[at].weights[days[0]])
  (first - last) * 50 > first
}

// ## Chairs

pub fn Model.standing(self) -> List<Int> {
  List.filled_by(@chairs.size, chair => chair).filter(chair => not @chairs[chair].is_removed)
}

pub fn Model.may_change_chair(self, who: Person, chair: Int) -> Bool {
  saved = @chairs[chair]
  not saved.is_removed and saved.joined_on is none and (who is :maker or who == saved.owner)
}

pub fn Model.claimed(self, chair: Int) -> List<Int> {
  @rack().filter(at => @bundles[at].chair == chair)
}

// Lays out the claimed pieces of a part one by one, each as its bundle's position.
pub fn Model.laid_out(self, chair: Int, part: Part) -> List<Int> {
  of_part = @claimed(chair).filter(at => @bundles[at].part == part)
  of_part.flat_map(at => List.filled(@bundles[at].pieces, at))
}

pub fn Model.missing(self, chair: Int) -> List<Part> {
  short = @chairs[chair].lines.filter(it => @laid_out(chair, it.part).size < (it.count else 1))
  short.map(it => it.part)
}

pub fn Model.holdup(self, chair: Int) -> Int? {
  wet = @claimed(chair).filter(at => @stage(at) != "dry" and not @is_green(at))
  too_few = wet.filter(at => @bundles[at].weights.size < 3)
  if not too_few.is_empty() { return too_few.sorted_by(at => @bundles[at].weights.size)[0] }
  wet.sorted_by(at => -(@apart(at, 3) else panic("it has three"))).first()
}

pub fn Model.is_ready(self, chair: Int) -> Bool {
  @missing(chair).is_empty() and @holdup(chair) is none
}

// ## Joining

// How many of a claimed bundle's pieces a joining would build in.
pub fn Model.used(self, chair: Int, at: Int) -> Int {
  part = @bundles[at].part
  var pieces = @laid_out(chair, part)
  if @chairs[chair].lines.first_where(it => it.part == part)?.count is some(count) {
    pieces.truncate(count)
  }

  pieces.count(it => it == at)
}

fn Model.may_take(self, who: Person, chair: Int) -> Bool {
  not_whole = @claimed(chair).filter(at => @used(chair, at) < @bundles[at].pieces)
  added = not_whole.count(at => @used(chair, at) > 0)
  has_room = added == 0 or @rack().count(at => @bundles[at].owner == who) + added <= 1000
  who is :maker or (has_room and not_whole.all(at => @bundles[at].owner == who))
}

fn Model.take_pieces(edit self, chair: Int) {
  for (at, used) in @claimed(chair).map(at => (at, @used(chair, at))) {
    first = copy @bundles[at]
    if used == 0 {
      @bundles[at].chair = none
    } else if used < first.pieces {
      rest = first.pieces - used
      @bundles[at].pieces = used
      @bundles[at].spares = (@bundles.size, rest)
      @bundles.push(ModelBundle {
        owner: first.owner,
        part: first.part,
        pieces: rest,
        wood: first.wood,
        spare_of: at,
      })
    }
  }
}
