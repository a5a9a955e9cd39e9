// A tour as it's stored, and the rules for changing it and for counting its answers. Its indexes
// let designers count tours without reading them.
import error
import server/private_rows { Private }
import server/store
import ./access { Viewer }
import ./catalog { Catalog }
import ./features { Id }
import ./player { Answer, Budget, Interests, Player, Step, Stop }
import ./progress
import ./state { State }

pub const max_per_player = 20

// The step that she was last sent. It's kept so that her answer applies to what she read, even if
// an update came while she was reading.
pub data Offer { id: Text, stop: Stop, is_free: Bool = false }

// Whether answering it spends one of her budget.
pub fn Offer.is_charged(self) -> Bool { @stop is :step(_) and not @is_free }

// Whether answering it takes her budget from `before` to `after`. `State.rules` goes by this, so it
// doesn't share `is_charged` with the code.
pub fn Offer.leaves(self, before: Budget?, after: Budget?) -> Bool {
  (some(had), some(left)) = (before, after) else return before == after
  had - left == if @is_free or @stop is :summary(_) { 0 } else { 1 }
}

pub Offer is store.Row {
  version = 2
  fn upgrade(take old: OfferV1) -> Offer { Offer { id: old.id, stop: :step(old.step) } }
}

// These were saved before there were summaries.
data OfferV1 { id: Text, step: Step }
data AnsweredV1 { step: Step, answer: Answer }
pub OfferV1 is store.Row
pub AnsweredV1 is store.Row

pub data Tour {
  last_release: Int,
  interests: Interests,
  offer: Offer?,  // This is none once she has finished.
  active_at: Moment,
  has_quit: Bool = false,

  // When she began to leave the offer unanswered, if she has been active since.
  stalled_at: Moment? = none,

  budget: Budget? = none,  // What's left of it, if she has one.

  // How many answers she had given when new interests last made her want each feature, or one that
  // was then part of it. Any `knew_it` on it among those counts as `got_it`.
  wanted_after: Map<Id, Int> = Map(),
}

// It has nothing on offer until its first step has been planned.
pub fn Tour.new(
  last_release: Int,
  take interests: Interests,
  budget: Budget?,
  now: Moment,
) -> Tour {
  Tour { last_release, interests, offer: none, active_at: now, budget }
}

pub type Status = active | quit | finished

pub fn Tour.status(self) -> Status {
  if @offer is none { :finished } else if @has_quit { :quit } else { :active }
}

// When the wait began after which the report counts her as having given up.
pub fn Tour.waiting_since(self) -> Moment { @stalled_at else @active_at }

// Offers the step that has been planned, or finishes the tour if there's none. Either one takes
// back a quit.
pub fn Tour.put_on_offer(edit self, next: Stop?, is_free: Bool, now: Moment, new_id: fn() -> Text) {
  // The same step keeps its id, so that opening the tour on a second device doesn't spoil the
  // first.
  kept_id = if @offer?.stop == next { copy @offer?.id } else { none }
  @offer = next.map(stop => Offer { id: kept_id else new_id(), stop, is_free })

  // The wait for an answer goes on while the step is the same, unless she's taking back a quit.
  is_stalled = kept_id is not none and not @has_quit
  @stalled_at = if is_stalled { @waiting_since() } else { none }
  @active_at = now
  @has_quit = false
}

// Takes the step off offer, so that it can be answered only once, and charges her for it.
pub fn Tour.take_step(edit self, offer_id: Str) -> Stop {
  claim succeeds == (old @offer is some(offer) and offer.id == offer_id)
  claim if succeeds { @offer is none }
  claim if succeeds and old @offer is some(offer) { identical(result, offer.stop) }
  claim if succeeds and old @offer is some(offer) { offer.leaves(old @budget, @budget) }

  if @offer?.id == offer_id and @offer.take() is some(offer) {
    if offer.is_charged() and @budget is some(left) { @budget = left - 1 }
    return offer.stop
  }

  fail error.conflict("that isn't the tour's current step", code: "stale_step")
}

// Her step stays on offer, so that she can come back to it. A finished tour stays finished.
pub fn Tour.quit(edit self) { @has_quit = true }

pub fn Tour.change_budget(edit self, budget: Budget?) { @budget = budget }

// `player` is as she was before the change. It can alter how her earlier answers count, so they
// have to be replayed again afterward.
pub fn Tour.change_interests(
  edit self,
  take interests: Interests,
  catalog: Catalog,
  player: Player,
  answer_count: Int,
) {
  // This is the list as she's shown it, since that's what she sends back to leave it as it is.
  wanted_before = Set.of(player.current_picks(catalog, @interests.wants))
  for id in interests.wants {
    if wanted_before.has(id) { continue }
    @wanted_after[id] = answer_count
    if catalog.heirs.get(id) is some(heir) { @wanted_after[heir] = answer_count }
  }

  @interests = interests
}

// `features` are those of a summary that she asked more about.
pub data Answered { stop: Stop, answer: Answer, features: List<Id> = [] }

pub Answered is store.Row {
  version = 2
  fn upgrade(take old: AnsweredV1) -> Answered {
    Answered { stop: :step(old.step), answer: old.answer }
  }
}

pub fn Answered.replay(self, edit player: Player) {
  match @stop {
    :step(step) => player.record(step, @answer)
    :summary(summary) => player.record_summary(summary, @features)
  }
}

pub fn Answered.is_to(self, offer: Offer) -> Bool {
  claim if identical(@stop, offer.stop) { result }

  @stop == offer.stop
}

// Works out what the tour with this id knows about its player, by replaying her answers so far.
pub fn Tour.player(self, state: State, viewer: Viewer, id: Str) -> Player {
  claim progress.is_of(result, state, viewer, id, self)

  var found = Player(@last_release, @interests)
  for position in 0..state.answers.count_under((viewer.id(), id)) {
    invariant progress.has_replayed(found, state, viewer, id, self, position)

    stored = state.answers.get((viewer.id(), id, position)) else panic("her answers have no gaps")
    answered = viewer.read(stored) else panic("the answers under her id are hers")
    @as_counted(answered, position).replay(edit found)
  }

  found
}

// Returns the answer at this position as it counts now. The saved one stays as she gave it.
pub fn Tour.as_counted(self, take answered: Answered, position: Int) -> Answered {
  is_taken_back = answered.answer is :knew_it
    and answered.stop is :step(step)
    and @wanted_after.get(step.feature) is some(count)
    and position < count
  if is_taken_back { answered.answer = :got_it }
  answered
}

// What the report counts a step under. That's its lesson, or its feature if it has none.
pub type Place = Text

pub fn place(feature: Str, lesson: Str?) -> Place {
  if lesson is some(id) { "lesson {id}" } else { "feature {feature}" }
}

// All summaries are counted together.
pub const summary_place: Place = "summary"

fn place_of(stop: Stop) -> Place {
  match stop {
    :step(step) => place(step.feature, step.lesson?.id)
    :summary(_) => summary_place
  }
}

pub data TourIndexes {
  status: store.Index<Text>,
  waiting: store.Index<(Place, Moment)>,
  quit: store.Index<Place>,
}

pub TourIndexes is store.Indexes<(Text, Text), Private<Tour>> {
  fn add_keys(edit self, _key: (Text, Text), stored: Private<Tour>) {
    tour = stored.read_for_index(@status)
    @status.add(tour.status().name)
    offer = tour.offer else return
    at = place_of(offer.stop)
    if tour.has_quit { @quit.add(at) } else { @waiting.add((at, tour.waiting_since())) }
  }
}

pub data AnswerIndexes { given: store.Index<(Place, Text)> }

pub AnswerIndexes is store.Indexes<(Text, Text, Int), Private<Answered>> {
  fn add_keys(edit self, _key: (Text, Text, Int), stored: Private<Answered>) {
    Answered { stop, answer, .. } = stored.read_for_index(@given)
    @given.add((place_of(stop), answer.name))
  }
}
