// What the designers have published. Only this module edits it.
import error
import graph
import time
import server/store
import ./edits { Edit, Refusal }
import ./features { Feature, Id, Name }
import ./lessons { Lesson }
import ./prose

// These count the features that have left the game, and the lessons that are retired.
pub const max_features = 5_000
pub const max_lessons = 5_000

pub data Release { name: Name, date: time.Date, changes: List<Edit> }

// `names` has each name that a release gave, in lower case, and the feature that got it.
data ReleaseIndexes { date: store.Index<time.Date>, names: store.Index<(Text, Id)> }

ReleaseIndexes is store.Indexes<Int, Release> {
  fn add_keys(edit self, _number: Int, release: Release) {
    @date.add(release.date)
    for change in release.changes {
      if change.new_name() is some(name) { @names.add((name.lower_ascii(), change.feature())) }
    }
  }
}

data FeatureIndexes { for_everyone: store.Index<Text> }

FeatureIndexes is store.Indexes<Id, Feature> {
  fn add_keys(edit self, id: Id, feature: Feature) {
    if feature.for_everyone { @for_everyone.add(id) }
  }
}

data HeirIndexes { heir: store.Index<Text> }

HeirIndexes is store.Indexes<Text, Id> {
  fn add_keys(edit self, _id: Text, heir: Id) { @heir.add(heir) }
}

data LessonIndexes { feature: store.Index<(Text, Int)> }

LessonIndexes is store.Indexes<Id, Lesson> {
  fn add_keys(edit self, _id: Id, lesson: Lesson) {
    @feature.add((lesson.feature, lessons.rank(lesson.topic)))
  }
}

pub type Catalog {
  // Releases are numbered from 1. Release 0 stands for the time before the game had anything.
  pub readonly releases: store.Table<Int, Release, store.InMemory, ReleaseIndexes> = store.Table(),

  // Each feature as it was left by each release that touched it.
  pub readonly versions: store.Table<(Text, Int), Feature> = store.Table(),

  // The last of those for each feature.
  pub readonly latest: store.Table<Id, Feature, store.InMemory, FeatureIndexes> = store.Table(),

  // The live feature that each merged one is part of today, if any, however many merges away.
  pub readonly heirs: store.Table<Text, Id, store.InMemory, HeirIndexes> = store.Table(),

  // Their prerequisites exist, and never form a cycle. A lesson is retired and not removed, so that
  // this stays true.
  pub readonly lessons: store.Table<Id, Lesson, store.InMemory, LessonIndexes> = store.Table(),
}

pub Catalog is store.Tables

pub fn Catalog.new() -> Catalog { Catalog {} }

// `State.rules` proves that every change keeps this true.
pub spec fn Catalog.is_consistent(self) -> Bool {
  opaque
  @has_versions_through(@latest_release()) and @has_right_heirs()
}

// No version is from after this release, and `latest` has each feature's last one.
pub spec fn Catalog.has_versions_through(self, release: Int) -> Bool {
  (every id: Id, at: Int {
    if at > release { @versions.row((id, at)) is none }
  })
    and (every id: Id, at: Int {
      if @versions.row((id, at)) is not none { @latest.row(id) is not none }
    })
    and every id: Id {
      if @latest.row(id) is not none {
        any at: Int {
          @last_touched(id, release, at) and identical(@versions.row((id, at)), @latest.row(id))
        }
      }
    }
}

// A merged feature's heir is the one that it went into, or if that has left too, that one's heir.
// No other feature has an heir, and every heir is in the game.
pub spec fn Catalog.has_right_heirs(self) -> Bool {
  every id: Id {
    (if @heirs.row(id) is some(heir) { @has_live(heir) })
      and if @merged_into(id) is some(into) {
        @heirs.row(id) == if @has_live(into) { some(into) } else { @heirs.row(into) }
      } else {
        @heirs.row(id) is none
      }
  }
}

pub spec fn Catalog.merged_into(self, id: Id) -> Id? {
  if @latest.row(id)?.fate is some(:merged(into)) { into } else { none }
}

pub fn Catalog.latest_release(self) -> Size { @releases.size() }

// The last release from before that day. She may have stopped playing before one on the day itself.
pub fn Catalog.release_before(self, day: time.Date) -> Size {
  @releases.all_by(it => it.date).before(day).count()
}

pub fn Catalog.is_live(self, id: Id) -> Bool {
  claim result == @has_live(id)

  @latest.read(id, feature => feature.is_live()) == true
}

pub spec fn Catalog.has_live(self, id: Id) -> Bool { @latest.row(id)?.fate is some(:live) }

// This includes those that have left the game.
pub fn Catalog.for_everyone(self) -> List<Id> { @latest.all_by(it => it.for_everyone).keys() }

// Returns the feature as it was just after that release, or none if it wasn't in the game.
pub fn Catalog.feature_at(self, id: Id, release: Int) -> Feature? {
  claim if result is some(feature) { feature.is_live() }

  // It's as the last release to touch it by then left it.
  claim every at: Int {
    if @last_touched(id, release, at) and @versions.row((id, at)) is some(version) {
      identical(result, if version.fate is :live { some(version) } else { none })
    }
  }

  claim if result is not none {
    any at: Int { @last_touched(id, release, at) }
  }

  // The game that the latest release left is today's.
  claim if @is_consistent() and release == @latest_release() {
    identical(result, if @has_live(id) { @latest.row(id) } else { none })
  }

  for row in @versions.all().under(id).through((id, release)).reversed().limit(1) {
    prove row.key().0 == id
    prove @last_touched(id, release, row.key().1)
    feature = row.value()
    prove identical(@versions.row((id, row.key().1)), some(feature))
    prove every at: Int {
      if @last_touched(id, release, at) { at == row.key().1 }
    }

    return if feature.is_live() { feature } else { none }
  }

  none
}

pub fn Catalog.was_touched_after(self, id: Id, release: Int) -> Bool {
  claim result == any at: Int { at > release and @versions.row((id, at)) is not none }

  for row in @versions.all().under(id).after((id, release)).limit(1) {
    prove @versions.row((id, row.key().1)) is not none
    return true
  }

  false
}

pub spec fn Catalog.had_live(self, id: Id, release: Int) -> Bool {
  any at: Int {
    @last_touched(id, release, at) and @versions.row((id, at))?.fate is some(:live)
  }
}

// Whether `at` is the last release, up to and including `release`, that touched the feature.
pub spec fn Catalog.last_touched(self, id: Id, release: Int, at: Int) -> Bool {
  at <= release and @versions.row((id, at)) is not none and every later: Int {
    if at < later <= release { @versions.row((id, later)) is none }
  }
}

// Returns a feature that has been in the game at some time. If it was merged, its fate names the
// feature that it's part of today, or is `:removed` if that has gone too.
pub fn Catalog.today(self, id: Id) -> Feature {
  claim @latest.row(id) is some(last)
    and identical(result, Feature { ..last, fate: result.fate })
    and match result.fate {
      :live => last.fate is :live
      :merged(heir) => last.fate is :merged(_) and @heirs.row(id) == heir
      :removed => last.fate is :removed or (last.fate is :merged(_) and @heirs.row(id) is none)
    }

  claim if @is_consistent() and result.fate is :merged(heir) { @has_live(heir) }

  var feature = @latest.get(id) else panic("no feature is ever forgotten")
  if feature.fate is :merged(_) {
    feature.fate = if @heirs.get(id) is some(heir) { :merged(heir) } else { :removed }
  }

  feature
}

// The merged features that are part of this one today, in order of id.
pub fn Catalog.inherited_by(self, heir: Id) -> List<Text> {
  claim every id: Text { result.has(id) == (@heirs.row(id) == heir) }
  claim every at, id in result {
    every earlier in 0..at { result[earlier] < id }
  }

  @heirs.all_with_key(it => it.heir, heir).keys()
}

// Adds the next release, and returns its number. If it fails, the store undoes what it has done.
pub fn Catalog.publish(edit self, release: Release) -> Int {
  claim if succeeds and (old self).is_consistent() { @is_consistent() }
  claim if succeeds {
    result == (old self).latest_release() + 1 and identical(@releases.row(result), some(release))
  }

  if @releases.get(@latest_release()) is some(previous) and release.date < previous.date {
    fail conflict("date", "is before the latest release", "out_of_order")
  }

  number = @latest_release() + 1
  spec was_consistent = @is_consistent()
  for index, change in release.changes {
    invariant if was_consistent { @has_versions_through(number) }

    @apply(change, number) catch refusal {
      fail conflict("changes[{index}].{refusal.field}", "{refusal.reason}", "{refusal}")
    }
  }

  @find_heirs()
  @releases.insert(number, release)
  number
}

fn Catalog.apply(edit self, change: Edit, release: Int) {
  claim if (old self).has_versions_through(release) { @has_versions_through(release) }

  id = change.feature()
  feature = change.applied_to(@feature_at(id, release), other => @is_live(other))
  if not @latest.has(id) and @latest.size() >= max_features { fail Refusal.too_many_features }
  @versions.put((id, release), feature)
  @latest.put(id, feature)
}

// Follows every chain of merges once, so that a tour never has to.
fn Catalog.find_heirs(edit self) {
  claim @has_right_heirs()

  merges = @direct_merges()
  @heirs.clear()
  for heir, _ in merges {
    invariant @has_heirs_so_far()
    invariant every id: Id {
      if @merged_into(id) is some(into) and @has_live(into) and not _rest.has(into) {
        @heirs.row(id) is not none
      }
    }

    if @is_live(heir) { @bequeath(@parts_of(heir, merges), heir) }
  }
}

// Each heir that has been recorded is right, and has been passed all the way down its chains.
spec fn Catalog.has_heirs_so_far(self) -> Bool {
  every id: Id {
    match @merged_into(id) {
      none => @heirs.row(id) is none
      some(into) => if @heirs.row(id) is some(heir) {
        @has_live(heir) and (into == heir or @heirs.row(into) == heir)
      } else {
        @heirs.row(into) is none
      }
    }
  }
}

// The features that were merged straight into each one.
fn Catalog.direct_merges(self) -> Map<Id, List<Id>> {
  claim @lists_merges(result)

  var merges = Map<Id, List<Id>>()
  for row in @latest.all() {
    invariant every into: Id, id: Id {
      lists(merges, into, id) == (@merged_into(id) == into and _rest.rows_left().get(id) is none)
    }

    if row.value().fate is :merged(into) { merges.get_or_insert(into, []).push(row.key()) }
  }

  merges
}

spec fn lists(merges: Map<Id, List<Id>>, into: Id, id: Id) -> Bool {
  merges.get(into) is some(parts) and parts.has(id)
}

spec fn Catalog.lists_merges(self, merges: Map<Id, List<Id>>) -> Bool {
  every into: Id, id: Id { lists(merges, into, id) == (@merged_into(id) == into) }
}

// The features that were merged into this one, however many merges away.
fn Catalog.parts_of(self, heir: Id, merges: Map<Id, List<Id>>) -> Set<Id> {
  proved require @lists_merges(merges)
  claim every id: Id {
    result.has(id) == (@merged_into(id) is some(into) and (into == heir or result.has(into)))
  }

  graph.reachable(merges.get(heir) else [], id => merges.get(id) else [])
}

fn Catalog.bequeath(edit self, parts: Set<Id>, heir: Id) {
  claim every id: Id {
    @heirs.row(id) == if parts.has(id) { some(heir) } else { (old @heirs).row(id) }
  }

  for part in parts { @heirs.put(part, heir) }
}

// Adds a lesson, or replaces the one that has this id.
pub fn Catalog.save_lesson(edit self, id: Id, lesson: Lesson) {
  @check_was_released("feature", lesson.feature)
  if lesson.topic is :merged(merged) { @check_was_released("topic.into", merged.into) }
  for index, feature in lesson.mentions { @check_was_released("mentions[{index}]", feature) }
  for index, needed in lesson.needs {
    if not @lessons.has(needed) {
      fail conflict("needs[{index}]", "isn't a lesson", "unknown_lesson")
    }
  }

  // Nothing needs a new lesson yet, so only a rewrite can close a cycle.
  if @lessons.has(id) and graph.reachable(lesson.needs, needed => @lesson(needed).needs).has(id) {
    fail conflict("needs", "would make the lesson its own prerequisite", "cycle")
  }

  if not @lessons.has(id) and @lessons.size() >= max_lessons {
    fail error.conflict("there are too many lessons", code: "too_many_lessons")
  }

  listed = lesson.listed()
  @check_names_are_listed("title", lesson.title, listed)
  @check_names_are_listed("body", lesson.body, listed)
  @lessons.put(id, lesson)
}

fn Catalog.check_names_are_listed(self, field: Str, text: Str, listed: [Id]) {
  feature = prose.unlisted_in(text, listed, name => @ever_named(name, listed)) else return

  // An id is safe in a log, and only a designer gets this reply.
  reason = error.any_text("names {feature}, which isn't in `mentions`")
  fail conflict(field, reason, "unlisted_mention")
}

// Returns a feature that has had this name, which is in lower case. A preferred one comes first,
// and then one that's in the game, since listing one that has left can get a lesson withheld.
fn Catalog.ever_named(self, name: Str, preferred: [Id]) -> Id? {
  for row in @releases.all_by(it => it.names).under(name).limit(1) {
    return preferred.first_where(id => @has_had_name(id, name))
      else @latest.all().keys().first_where(id => @has_had_name(id, name) and @is_live(id))
      else row.walk_key().1
  }

  none
}

fn Catalog.has_had_name(self, id: Id, name: Str) -> Bool {
  @releases.count_by(it => it.names, (name, id)) > 0
}

pub fn Catalog.retire_lesson(edit self, id: Id) {
  if not @lessons.update(id, lesson => { lesson.is_retired = true }) { fail error.not_found() }
}

// Returns a lesson that has been saved at some time.
pub fn Catalog.lesson(self, id: Id) -> Lesson {
  @lessons.get(id) else panic("no lesson is ever forgotten")
}

// The ids of a feature's lessons, in the order that they're taught.
pub fn Catalog.lessons_on(self, feature: Str) -> List<Id> {
  claim every id: Id {
    result.has(id) == (@lessons.row(id) is some(lesson) and lesson.feature == feature)
  }

  @lessons.all_by(it => it.feature).under(feature).keys()
}

fn Catalog.check_was_released(self, field: Str, feature: Id) {
  if not @latest.has(feature) {
    fail conflict(field, "has never been in the game", "unknown_feature")
  }
}

fn conflict(field: Str, take reason: error.Sentence, code: error.Sentence) -> error.Error {
  error.with_field(error.conflict(reason, code), field)
}
