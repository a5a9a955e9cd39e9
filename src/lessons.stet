// A short lesson, and what it's about.
import json { Json }
import sha256
import ./changes { Change, Shift }
import ./features { Amount, Feature, Id, Name }

// A lesson about a change names its outcome. So when the value, the name or the merge changes
// again, the lesson drops out of every tour by itself.
pub type Topic =
  | basics
  | renamed(Renamed)
  | rebalanced(Rebalanced)
  | merged(Merged)
  | removed
  | detail

pub Topic is Json { tag = :member("type") }

pub data Renamed { to: Name }

// `to` is none if the value was dropped. With no `direction`, it may have got there either way.
pub data Rebalanced { value: Id, to: Amount?, direction: Direction? = none }
pub type Direction = up | down

pub data Merged { into: Id }

// Whether a lesson on this topic suits a player for whom the feature has changed in this way.
pub fn Topic.applies(self, today: Feature, change: Change?, wants_basics: Bool) -> Bool {
  match (self, change) {
    (:basics, _) => today.is_live() and (change is some(:added) or wants_basics)
    (:detail, _) => today.is_live()
    (:renamed(renamed), some(:altered(altered))) => {
      altered.renamed_from is not none and renamed.to == today.name
    }
    (:rebalanced(rebalanced), some(:altered(altered))) => {
      altered.values.get(rebalanced.value) is some(shift)
        and shift.to == rebalanced.to
        and (rebalanced.direction is none or rebalanced.direction == direction_of(shift))
    }
    (:merged(merged), some(:merged(heir))) => merged.into == heir
    (:removed, some(:removed)) => true
    (:renamed(_) | :rebalanced(_) | :merged(_) | :removed, _) => false
  }
}

// A value that's new, or was dropped, has gone neither way.
fn direction_of(shift: Shift) -> Direction? {
  (from, to) = (try shift.from, try shift.to)
  if to.number > from.number { :up } else if to.number < from.number { :down } else { none }
}

// A feature's lessons go from its basics, through its changes, to its details.
pub table rank(topic: Topic) -> Int {
  :basics => 0
  :detail => 2
  else    => 1
}

pub type Body = Text where not it.is_blank() and it.size <= 2_000, "must have 1 to 2,000 bytes"
pub type Links = List<Id> where it.size <= 20

pub data Lesson {
  feature: Id,
  topic: Topic,
  title: Name,
  body: Body,
  needs: Links,     // The lessons that come first.
  mentions: Links,  // The other features that its words name.
  is_retired: Bool = false,
}

// The features that its words may name.
pub fn Lesson.listed(self) -> List<Id> {
  var listed: List<Id> = [@feature]
  if @topic is :merged(merged) { listed.push(merged.into) }
  listed + @mentions
}

pub type Wording = [u8; 32]

// A hash of what a player reads. A lesson counts as unchanged for as long as this is.
pub fn Lesson.wording(self) -> Wording { sha256.sha256(json.encode((@title, @body))) }
