// A short lesson, and what it's about.
import json { Json }
import ./features { Amount, Id, Name }

// A lesson about a change names its outcome. So when the value, the name or the merge changes
// again, the lesson drops out of every tour by itself.
pub type Topic =
  | basics
  | renamed(Renamed)
  | rebalanced(Rebalanced)
  | merged(Merged)
  | removed
  | detail

pub Topic is Json { tag = :member("type") }

pub data Renamed { to: Name }
pub data Rebalanced { value: Id, to: Amount? }  // `to` is none if the value was dropped.
pub data Merged { into: Id }

pub type Body = Text where not it.is_blank() and it.size <= 2_000, "must have 1 to 2,000 bytes"
pub type Links = List<Id> where it.size <= 20

pub data Lesson {
  feature: Id,
  topic: Topic,
  title: Name,
  body: Body,
  needs: Links,     // The lessons that come first.
  mentions: Links,  // The other features that its words name.
  is_retired: Bool = false,
}
