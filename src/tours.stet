// A tour as it's stored, and the indexes that let designers count tours without reading them.
import error
import server/private_rows { Private }
import server/store
import ./player { Answer, Interests, Step }

pub const max_per_player = 20

// The step that she was last sent. It's kept so that her answer applies to what she read, even if
// an update came while she was reading.
pub data Offer { id: Text, step: Step }

pub data Tour {
  last_release: Int,
  interests: Interests,
  offer: Offer?,  // This is none once she has finished.
  active_at: Moment,
  has_quit: Bool = false,

  // When she began to leave the offer unanswered, if she has been active since.
  stalled_at: Moment? = none,
}

// When the wait began after which the report counts her as having given up.
pub fn Tour.waiting_since(self) -> Moment { @stalled_at else @active_at }

pub data Answered { step: Step, answer: Answer }

pub fn Answered.is_to(self, offer: Offer) -> Bool {
  claim if identical(@step, offer.step) { result }

  @step == offer.step
}

pub type Status = active | quit | finished

pub fn Tour.status(self) -> Status {
  if @offer is none { :finished } else if @has_quit { :quit } else { :active }
}

// Takes the step off offer, so that it can be answered only once.
pub fn Tour.take_step(edit self, offer_id: Str) -> Step {
  claim succeeds == (old @offer is some(offer) and offer.id == offer_id)
  claim if succeeds { @offer is none }
  claim if succeeds and old @offer is some(offer) { identical(result, offer.step) }

  if @offer?.id == offer_id and @offer.take() is some(offer) { return offer.step }
  fail error.conflict("that isn't the tour's current step", code: "stale_step")
}

// What the report counts a step under. That's its lesson, or its feature if it has none.
pub type Place = Text

pub fn place(feature: Str, lesson: Str?) -> Place {
  if lesson is some(id) { "lesson {id}" } else { "feature {feature}" }
}

pub data TourIndexes {
  status: store.Index<Text>,
  waiting: store.Index<(Place, Moment)>,
  quit: store.Index<Place>,
}

pub TourIndexes is store.Indexes<(Text, Text), Private<Tour>> {
  fn add_keys(edit self, _key: (Text, Text), stored: Private<Tour>) {
    tour = stored.read_for_index(@status)
    @status.add(tour.status().name)
    offer = tour.offer else return
    at = place(offer.step.feature, offer.step.lesson?.id)
    if tour.has_quit { @quit.add(at) } else { @waiting.add((at, tour.waiting_since())) }
  }
}

pub data AnswerIndexes { given: store.Index<(Place, Text)> }

pub AnswerIndexes is store.Indexes<(Text, Text, Int), Private<Answered>> {
  fn add_keys(edit self, _key: (Text, Text, Int), stored: Private<Answered>) {
    Answered { step, answer } = stored.read_for_index(@given)
    @given.add((place(step.feature, step.lesson?.id), answer.name))
  }
}
