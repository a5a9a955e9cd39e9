// A tour as it's stored.
import ./player { Interests, Step }

pub const max_per_player = 20

// The step that she was last sent.
pub data Offer { id: Text, step: Step }

// `offer` is none once she has finished.
pub data Tour { last_release: Int, interests: Interests, offer: Offer?, active_at: Moment }

pub type Status = active | finished

pub fn Tour.status(self) -> Status {
  if @offer is none { :finished } else { :active }
}
