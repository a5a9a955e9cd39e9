// A tour as it's stored.
import error
import ./player { Answer, Interests, Step }

pub const max_per_player = 20

// The step that she was last sent. It's kept so that her answer applies to what she read, even if
// an update came while she was reading.
pub data Offer { id: Text, step: Step }

pub data Tour {
  last_release: Int,
  interests: Interests,
  offer: Offer?,  // This is none once she has finished.
  active_at: Moment,
  has_quit: Bool = false,
}

pub data Answered { step: Step, answer: Answer }

pub type Status = active | quit | finished

pub fn Tour.status(self) -> Status {
  if @offer is none { :finished } else if @has_quit { :quit } else { :active }
}

// Takes the step off offer, so that it can be answered only once.
pub fn Tour.take_step(edit self, offer_id: Str) -> Step {
  claim succeeds == (old @offer is some(offer) and offer.id == offer_id)
  claim if succeeds { @offer is none }

  if @offer?.id == offer_id and @offer.take() is some(offer) { return offer.step }
  fail error.conflict("that isn't the tour's current step", code: "stale_step")
}
