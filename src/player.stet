// What a tour knows about its player.
import ./catalog { Catalog }
import ./changes { Change }
import ./features { Feature, Id }
import ./lessons { Lesson, Wording }
import ./paces { Pace, Paces }

pub type Picks = List<Id> where it.size <= 1_000
pub data Interests { owns: Picks, wants: Picks }

// How many more steps she has time for.
pub type Budget = Int where 0 <= it <= 100

// What she's shown of one feature. `told` is the feature as she'll know it afterward.
pub data Step { feature: Id, told: Feature, change: Change?, lesson: Edition? }

pub const max_summary_size = 50

// The news of several features, each as a step with no lesson would show it.
pub type Summary = List<Step> where 1 <= it.size <= max_summary_size

// What she's sent at one time, and gives one answer to. The routes call both kinds a step.
pub type Stop = step(Step) | summary(Summary)

pub spec fn Stop.lesson(self) -> Edition? {
  if self is :step(step) { step.lesson } else { none }
}

// The feature as she'll know it afterward, or none if the stop isn't about it.
pub spec fn Stop.tells(self, feature: Id) -> Feature? {
  match self {
    :step(step) => if step.feature == feature { step.told } else { none }
    :summary(summary) => told_by(summary, feature)
  }
}

pub spec fn told_by(steps: [Step], feature: Id) -> Feature? {
  last = steps.last() else return none
  if last.feature == feature { last.told } else { told_by(steps[..steps.size - 1], feature) }
}

// A lesson as it was worded at one time.
pub data Edition { id: Id, wording: Wording }

pub type Answer = got_it | knew_it | tell_me_more

// Whether this answer to the step says how much she wants on a feature. Asking for more is also
// about the one that the step said its own went into.
pub spec fn Step.sets_pace(self, answer: Answer, feature: Id) -> Bool {
  match answer {
    :got_it => false
    :knew_it => feature == @feature
    :tell_me_more => feature == @feature or @told.fate == :merged(feature)
  }
}

// Whether asking for more on some of a summary's features is also asking for more on this one.
pub spec fn asks_about(summary: [Step], asked: [Id], feature: Id) -> Bool {
  any step in summary {
    asked.has(step.feature) and step.sets_pace(:tell_me_more, feature)
  }
}

pub type Player {
  pub readonly last_release: Int,
  pub readonly interests: Interests,

  // What this tour has told her, which takes the place of what she knew at `last_release`.
  pub readonly told: Map<Id, Feature> = Map(),

  // The lessons that she has finished, each as it was worded when she last did.
  pub readonly finished: Map<Id, Wording> = Map(),

  // What her answers have said of how much she wants on each feature, and of which comes first.
  pub readonly paces: Paces = Paces(),
}

pub fn Player.new(last_release: Int, take interests: Interests) -> Player {
  Player { last_release, interests }
}

// Returns the feature as she last knew it, or none if she has never heard of it.
pub fn Player.knows(self, catalog: Catalog, id: Id) -> Feature? {
  claim (result is not none) == @has_heard_of(catalog, id)
  claim if @told.get(id) is some(feature) { identical(result, some(feature)) }
  claim if not @told.has(id) { identical(result, catalog.feature_at(id, @last_release)) }

  @told.get(id) else catalog.feature_at(id, @last_release)
}

// Only such a feature can be one of her picks, or have a step. This is false of one that came and
// went without her, and of one that went before she left.
pub fn Player.is_live_or_known(self, catalog: Catalog, id: Id) -> Bool {
  claim result == not @is_gone_and_unknown(catalog, id)

  catalog.is_live(id) or @knows(catalog, id) is not none
}

// A lesson's words may also name a feature that went before she left, and hasn't been back.
pub fn Player.lesson_may_mention(self, catalog: Catalog, id: Id) -> Bool {
  claim result == not @came_and_went(catalog, id)

  @is_live_or_known(catalog, id) or not catalog.was_touched_after(id, @last_release)
}

pub spec fn Player.has_heard_of(self, catalog: Catalog, id: Id) -> Bool {
  catalog.had_live(id, @last_release) or @told.has(id)
}

// It isn't in the game today, it wasn't when she left, and this tour hasn't told her of it.
pub spec fn Player.is_gone_and_unknown(self, catalog: Catalog, id: Id) -> Bool {
  not catalog.has_live(id) and not @has_heard_of(catalog, id)
}

// The feature is gone and unknown to her, but has been in the game since she left. A release can do
// nothing to an absent feature without adding it first.
pub spec fn Player.came_and_went(self, catalog: Catalog, id: Id) -> Bool {
  @is_gone_and_unknown(catalog, id) and any at: Int {
    at > @last_release and catalog.versions.row((id, at)) is not none
  }
}

// A new feature that she picked may have gone before the tour got to it. Its heir, if it has one,
// takes its place, so that she can always send these back as her interests.
pub fn Player.current_picks(self, catalog: Catalog, picks: [Id]) -> List<Id> {
  claim if catalog.is_consistent() {
    every id in result { not @is_gone_and_unknown(catalog, id) }
  }

  current = picks.filter_map(id => {
    if @is_live_or_known(catalog, id) { id } else { catalog.heirs.get(id) }
  })

  Set.of(current).keys()
}

pub fn Player.has_finished(self, id: Id, lesson: Lesson) -> Bool {
  @finished.get(id) is some(wording) and wording == lesson.wording()
}

pub fn Player.pace(self, feature: Id) -> Pace { @paces.get(feature) }

// Whether her `knew_it` on the feature stands.
pub spec fn Player.has_waved_away(self, feature: Id) -> Bool { @pace(feature) is :waved_away }

pub fn Player.record(edit self, step: Step, answer: Answer) {
  // She has finished this step's lesson, and no other is forgotten.
  claim every id: Id {
    @finished.get(id)
      == if step.lesson is some(edition) and edition.id == id {
        some(edition.wording)
      } else {
        (old @finished).get(id)
      }
  }

  claim every id: Id {
    identical(@told.get(id), if id == step.feature { some(step.told) } else { (old @told).get(id) })
  }

  // Only `knew_it` waves a feature away, and `tell_me_more` takes that back. So can new interests,
  // but then `Tour.as_counted` makes the answer `got_it` before it gets here.
  claim every id: Id {
    @has_waved_away(id)
      == if step.sets_pace(answer, id) { answer is :knew_it } else { (old self).has_waved_away(id) }
  }

  claim every id: Id {
    if answer is :tell_me_more and step.sets_pace(answer, id) { @pace(id) is :deep }
  }

  @told[step.feature] = step.told
  if step.lesson is some(edition) { @finished[edition.id] = edition.wording }
  match answer {
    :got_it => {}
    :knew_it => @paces.set_keeping_places([step.feature], :waved_away)

    // Asking again at a step moves nothing, though it does at a summary.
    :tell_me_more => @paces.set_keeping_places(step.feature_and_heir(), :deep)
  }
}

// `asked` lists the features that she asked more about. Her answer makes no other difference.
pub fn Player.record_summary(edit self, summary: Summary, asked: [Id]) {
  claim identical(@finished, old @finished)
  claim every id: Id {
    identical(@told.get(id), told_by(summary, id) else (old @told).get(id))
  }

  claim every id: Id {
    @pace(id) == if asks_about(summary, asked, id) { Pace.deep } else { (old self).pace(id) }
  }

  for step in summary { @told[step.feature] = step.told }

  // Here she gives an order herself, so it overrides the places that these features had.
  @paces.set_at_front(asked_with_heirs(summary, asked).keys(), :deep)
}

// What asking for more at this step is about. A merge's own lessons come before its heir's.
fn Step.feature_and_heir(self) -> List<Id> {
  claim every id: Id { result.has(id) == @sets_pace(:tell_me_more, id) }

  if @told.fate is :merged(heir) { [@feature, heir] } else { [@feature] }
}

// The features in the order that she gave, each followed by the one that it went into.
fn asked_with_heirs(summary: [Step], asked: [Id]) -> Set<Id> {
  claim every id: Id { result.has(id) == asks_about(summary, asked, id) }

  var found = Set<Id>()
  for done, id in asked {
    for at, step in summary {
      invariant every other: Id {
        found.has(other)
          == (asks_about(summary, asked[..done], other) or asks_about(summary[..at], [id], other))
      }

      if step.feature == id { found.extend(step.feature_and_heir()) }
    }
  }

  found
}
