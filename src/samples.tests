// Short ways to write a game's history in a test.
import time
import ./catalog { Catalog, Release }
import ./edits { Add, Edit, Merge, Rebalance, Remove, Rename }
import ./features { Amount, Id, Name }
import ./lessons { Lesson, Links, Topic }
import ./player { Interests, Picks, Player }

pub fn amount(whole: Int) -> Amount {
  Amount { number: features.Millionths.units(whole * 1_000_000) }
}

// Adds a feature that's named after its id, and has a power of 10.
pub fn add(feature: Id, for_everyone: Bool = false) -> Edit {
  values = Map<Id, Amount>.of_pairs([("power", amount(10))])
  :add(Add { feature, name: feature.upper_ascii(), values, for_everyone })
}

pub fn rename(feature: Id, name: Name) -> Edit { :rename(Rename { feature, name }) }

pub fn set(feature: Id, value: Id, to: Int?) -> Edit {
  :rebalance(Rebalance {
    feature,
    values: Map<Id, Amount?>.of_pairs([(value, to.map(n => amount(n)))]),
  })
}

pub fn merge(feature: Id, into: Id) -> Edit { :merge(Merge { feature, into }) }

pub fn remove(feature: Id) -> Edit { :remove(Remove { feature }) }

pub fn publish(edit game: Catalog, changes: [Edit]) {
  _ = game.publish(Release { name: "Update", date: time.date(Moment.epoch()), changes })
}

// A game whose release 1 makes the `launch` changes. Each later change is a release of its own.
pub fn game_with(launch: [Edit], later: [Edit] = []) -> Catalog {
  var game = Catalog.new()
  publish(edit game, launch)
  for change in later { publish(edit game, [change]) }
  game
}

pub fn lesson(feature: Id, topic: Topic, needs: Links = []) -> Lesson {
  Lesson { feature, topic, title: "Title", body: "Body", needs, mentions: [] }
}

// She left after release 1.
pub fn returning(owns: Picks, wants: Picks = []) -> Player { Player(1, Interests { owns, wants }) }
