// Plays random histories and tours through the server's routes, against the model in mind.tests.
// Unlike model.tests, this covers the step on offer, the progress that's rebuilt from saved
// answers, and the JSON.
import json { Json }
import time
import server/scenarios { Reply, TestClient, day, kill, move_clock, power_loss, start }
import ./change_views { ChangeView }
import ./edits { Edit }
import ./features { Amount, Id, Name }
import ./lessons { Body, Links, Topic }
import ./mind { Mind, draw_budget, draw_features }
import ./parts { Part }
import ./player { Answer, Interests }
import ./scenes { admin, sign_up, with_server }
import ./tour_views { StepView, TourView, Turn }
import ./world { Item, World, feature_ids }

with scenarios

// What the model knows of one tour.
type Visit {
  player: TestClient,
  id: Text,
  last_release: Int,
  mind: Mind,
  on_offer: StepView? = none,
  spent: List<Text> = [],  // The ids of the steps that were answered or replaced.
  has_quit: Bool = false,
  idle_days: Int = 0,  // How long the step on offer has waited, or since she took back a quit.
  answers: List<(StepView, Answer)> = [],
}

fn Visit.path(self, rest: Str = "") -> Text { "/tours/{@id}{rest}" }

fn Visit.check_tour(self, world: World, tour: TourView) {
  expect tour.id == @id and tour.last_release == @last_release
  expect tour.status
    == if @on_offer is none { :finished } else if @has_quit { :quit } else { :active }
  @mind.check_tour(world, tour)
}

// Checks the reply to a write, whose step is then the one on offer.
fn Visit.take_turn(edit self, world: World, reply: Reply) {
  turn = json.decode<Turn>(reply.body)
  @mind.check_words(world, reply.body, turn.step?.lesson)
  if @on_offer is some(step) and turn.step?.id != step.id { @spent.push(step.id) }
  expect not @spent.any(id => turn.step?.id == id)
  if @has_quit or turn.step?.id != @on_offer?.id { @idle_days = 0 }
  @on_offer = turn.step
  @has_quit = false
  @mind.check_step(world, turn.step)
  @check_tour(world, turn.tour)
}

fn answer_body(step: Str, answer: Answer, features: [Id] = []) -> Text {
  body = json.object().put("step", step).put("answer", answer.name)
  if features.is_empty() { body.finish() } else { body.put("features", features).finish() }
}

// She sometimes sends it twice, as she would if the first reply were lost.
fn Visit.answer(edit self, edit world: World) {
  step = copy @on_offer else return @resume(world)
  answer = world.pick<Answer>([:got_it, :got_it, :knew_it, :tell_me_more])
  features = draw_features(edit world, step, answer)
  body = answer_body(step.id, answer, features)
  device = @player.with_header("idempotency-key", step.id)
  reply = device.post(@path("/answers"), body)
  @mind.answer(step, answer, features)
  @answers.push((step, answer))
  @spent.push(step.id)
  @take_turn(world, reply)
  if world.one_in(4) {
    expect device.post(@path("/answers"), body).body == reply.body
  }
}

fn Visit.answer_spent_step(self, edit world: World) {
  if @spent.is_empty() { return }
  refused = @player.post(@path("/answers"), answer_body(world.pick(@spent), :knew_it))
  expect refused.status() == 409 and refused.text_at("error") == "stale_step"
}

// Opening the tour on a second device doesn't spoil the first.
fn Visit.resume(edit self, world: World) {
  reply = @player.post(@path("/resume"), "")
  @take_turn(world, reply)
  expect @player.post(@path("/resume"), "").body == reply.body
}

fn with_interests(take body: json.Writer, interests: Interests) -> Text {
  body.put("owns", interests.owns).put("wants", interests.wants).finish()
}

fn Visit.change_interests(edit self, edit world: World) {
  @mind.change_interests(edit world)
  @take_turn(
    world,
    @player.put(@path("/interests"), with_interests(json.object(), @mind.interests)),
  )
}

fn Visit.change_budget(edit self, edit world: World) {
  @mind.budget = draw_budget(edit world)
  body = `{"budget":` + json.encode(@mind.budget) + "}"
  @take_turn(world, @player.put(@path("/budget"), body))
}

// A feature that she mustn't hear of is refused just as one that never existed is.
fn Visit.pick_unknown(self, edit world: World) {
  unknown = feature_ids.filter(id => not @mind.is_live_or_known(world, id))
  if unknown.is_empty() { return }
  (interests, is_owned) = (@mind.draw_interests(edit world), world.one_in(2))
  ids: List<Id> = [world.pick(unknown), "unheard-of"]
  refusals = ids.map(id => {
    var sent = copy interests
    if is_owned { sent.owns = sent.owns + [id] } else { sent.wants = sent.wants + [id] }
    @player.put(@path("/interests"), with_interests(json.object(), sent))
  })

  expect refusals[0].status() == 409 and refusals[0].body == refusals[1].body
  @mind.check_words(world, refusals[0].body)
}

fn Visit.quit(edit self) {
  expect @player.post(@path("/quit"), "").status() == 204
  @has_quit = true
}

fn Visit.look(self, world: World) {
  reply = @player.get(@path())
  @mind.check_words(world, reply.body)
  @check_tour(world, json.decode<TourView>(reply.body))
}

fn Visit.finish(edit self, edit world: World) {
  @resume(world)
  while @on_offer is not none { @answer(edit world) }
  @mind.check_is_up_to_date(world)
}

type Scene {
  world: World,
  designer: TestClient,
  players: List<TestClient>,
  has_budgets: Bool,
  visits: List<Visit> = [],
  release_days: List<Int> = [],
  days_passed: Int = 0,
}

data NewRelease is Json { name: Text, date: time.Date, changes: List<Edit> }

data NewLesson is Json {
  feature: Id,
  topic: Topic,
  title: Name,
  body: Body,
  needs: Links,
  mentions: Links,
}

fn date_of(days: Int) -> time.Date { time.date(Moment.epoch() + 24h * days) }

// Several releases may share a day.
fn Scene.publish(edit self) {
  days = (@release_days.last() else 1) + @world.below(3)
  @release_days.push(days)
  release = NewRelease { name: "Update", date: date_of(days), changes: @world.release() }
  expect @designer.post("/releases", json.encode(release)).int_at("number")
    == @world.latest_release()
}

fn Scene.write_lesson(edit self) {
  match @world.write_lesson() {
    :save(id, lessons.Lesson { feature, topic, title, body, needs, mentions, .. }, is_valid) => {
      new = json.encode(NewLesson { feature, topic, title, body, needs, mentions })
      expect @designer.put("/lessons/{id}", new).status() == if is_valid { 200 } else { 409 }
    }
    :retire(id) => expect @designer.delete("/lessons/{id}").status() == 204
  }
}

// She gives the day that she left, or the release.
fn Scene.start_tour(edit self) {
  days = @world.below((@release_days.last() else 0) + 2)
  last_release = @release_days.count(released => released < days)
  var body = if @world.one_in(2) {
    json.object().put("last_played", date_of(days))
  } else {
    json.object().put("last_release", last_release)
  }

  var mind = Mind(@world, last_release)
  mind.change_interests(edit @world)
  if @has_budgets { mind.budget = draw_budget(edit @world) }
  if mind.budget is some(budget) { body = body.put("budget", budget) }
  player = @world.pick(@players)
  reply = player.post("/tours", with_interests(body, mind.interests))
  var visit = Visit { player, id: reply.text_at("tour.id"), last_release, mind }
  visit.take_turn(@world, reply)
  @visits.push(visit)
}

fn Scene.delete_tour(edit self, index: Int) {
  visit = @visits.remove(index)
  expect visit.player.delete(visit.path()).status() == 204
  expect visit.player.post(visit.path("/resume"), "").status() == 404
}

data Listed<T: Owned> { items: List<T>, next: Text? }
Listed<T: Json> is Json

// Reads every page of a list.
fn Scene.list<T: Json + Owned>(edit self, path: Str, mind: Mind) -> List<T> {
  var items = List<T>(), from = ""
  loop {
    reply = @players[0].get("{path}limit={1 + @world.below(4)}&from={from}")
    mind.check_words(@world, reply.body)
    page = json.decode<Listed<T>>(reply.body)
    items.append(page.items)
    from = page.next else return items
  }
}

data ListedFeature is Json { id: Id, name: Name, values: Map<Id, Amount>, for_everyone: Bool }

fn Scene.list_features(edit self) {
  expected = feature_ids.filter_map(id => {
    Item { name, values } = try @world.game.get(id)
    ListedFeature { id, name, values, for_everyone: @world.for_everyone.has(id) }
  })

  expect @list<ListedFeature>("/features?", Mind(@world, 0)) == expected
}

data ListedChange is Json { feature: Id, name: Name, change: ChangeView, absorbed: List<Part> }

fn Scene.list_changes(edit self) {
  last_release = @world.below(@world.history.size)
  mind = Mind(@world, last_release)
  expected = feature_ids.filter_map(id => {
    change = try mind.news(@world, id)
    absorbed = mind.absorbed_by(@world, id)
    ListedChange { feature: id, name: mind.name_of(@world, id), change, absorbed }
  })

  expect @list<ListedChange>("/changes?last_release={last_release}&", mind) == expected
}

data Totals is Json {
  started: Int,
  finished: Int,
  gave_up: Int,
  in_progress: Int,
  steps: List<Row>,
}

data Row {
  feature: Id?,
  lesson: Id?,
  reached: Int = 0,
  got_it: Int = 0,
  knew_it: Int = 0,
  tell_me_more: Int = 0,
  gave_up: Int = 0,
  in_progress: Int = 0,
}

// A lesson's steps are counted under the feature that it's on today, and summaries under none.
fn Scene.count_step(self, edit rows: List<Row>, step: StepView, count: fn(edit Row)) {
  lesson = step.lesson?.id
  feature = lesson.map(id => @world.lessons[id].feature) else step.feature
  index = rows.find_where(row => row.feature == feature and row.lesson == lesson) else rows.size
  if index == rows.size { rows.push(Row { feature, lesson }) }
  rows[index].reached += 1
  count(edit rows[index])
}

fn Scene.check_report(edit self) {
  patience = 1 + @world.below(3)
  var rows = List<Row>(), gave_up = 0, in_progress = 0
  for visit in @visits {
    for (step, answer) in visit.answers {
      @count_step(edit rows, step, row => match answer {
        :got_it => row.got_it += 1
        :knew_it => row.knew_it += 1
        :tell_me_more => row.tell_me_more += 1
      })
    }

    step = visit.on_offer else continue
    if visit.has_quit or visit.idle_days >= patience {
      gave_up += 1
      @count_step(edit rows, step, row => row.gave_up += 1)
    } else {
      in_progress += 1
      @count_step(edit rows, step, row => row.in_progress += 1)
    }
  }

  report = json.decode<Totals>(@designer.get("/report?idle_days={patience}").body)
  expect report.started == @visits.size
  expect report.finished == @visits.count(visit => visit.on_offer is none)
  expect report.gave_up == gave_up and report.in_progress == in_progress
  expect report.steps.size == rows.size and rows.all(row => report.steps.has(row))
  expect report.steps.map(row => (-row.gave_up, -row.reached)).is_sorted()
}

// This stops short of the 30 days for which a session lasts.
fn Scene.pass_a_day(edit self) {
  if @days_passed == 25 { return }
  @days_passed += 1
  move_clock(day)
  for edit visit in @visits {
    visit.idle_days += 1

    // Her game may resume the tour as it starts.
    if @world.one_in(3) { visit.resume(@world) }
  }
}

fn Scene.crash(edit self) {
  if @world.one_in(2) { kill() } else { power_loss() }
  start([])
}

fn Scene.act(edit self) {
  if @visits.is_empty() { return @start_tour() }
  index = @world.below(@visits.size)
  if @has_budgets and @world.one_in(10) { @visits[index].change_budget(edit @world) }
  match @world.below(68) {
    0..=19 => @visits[index].answer(edit @world)
    20..=25 => @publish()
    26..=32 => @write_lesson()
    33..=35 => @visits[index].resume(@world)
    36..=38 => @visits[index].change_interests(edit @world)
    39..=41 => @visits[index].answer_spent_step(edit @world)
    42..=44 => @visits[index].quit()
    45..=47 => @start_tour()
    48..=50 => @visits[index].pick_unknown(edit @world)
    51..=54 => @list_changes()
    55 => @list_features()
    56..=59 => @pass_a_day()
    60..=65 => @check_report()
    66 => @delete_tour(index)
    else => @crash()
  }

  if @visits.get(index) is some(visit) { visit.look(@world) }
}

fn play(seed: u64, has_budgets: Bool) {
  with_server(() => {
    var scene = Scene {
      world: World(seed),
      designer: admin(),
      players: [sign_up("ann"), sign_up("bo")],
      has_budgets,
    }

    for _ in 0..10 { scene.publish() }
    for _ in 0..14 { scene.write_lesson() }
    for _ in 0..100 { scene.act() }
    for edit visit in scene.visits { visit.finish(edit scene.world) }
    scene.check_report()
  })
}

test "through the server, every tour is true and loses no answer" (seed: u64) {
  set_time_limit(120s)
  play(seed, has_budgets: false)
}

test "through the server, every tour keeps to its budget" (seed: u64) {
  set_time_limit(120s)
  play(seed, has_budgets: true)
}
