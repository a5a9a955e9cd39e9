// The routes by which designers write lessons. Players get them only through a tour.
import error
import json { Json }
import server/http { Request, Response, Staff }
import server/verbs { Verbs }
import ./access
import ./features { Id, Name }
import ./lessons { Body, Lesson, Links, Topic }
import ./paging { Page, PageQuery }
import ./state { database }

pub fn add_routes(edit router: http.Router<Text>) {
  router.read("GET /lessons", list)
  router.read("GET /lessons/:id", show)
  router.write("DELETE /lessons/:id", retire)

  // There's time to search the longest text for names, even if it's all punctuation.
  router.with(http.Options { cpu: 1s }, group => group.write("PUT /lessons/:id", save))
}

data LessonView is Json {
  id: Text,
  feature: Text,
  topic: Topic,
  title: Text,
  body: Text,
  needs: Links,
  mentions: Links,
  retired: Bool,
}

fn view(id: Str, lesson: Lesson) -> LessonView {
  Lesson { feature, topic, title, body, needs, mentions, is_retired } = lesson
  LessonView { id, feature, topic, title, body, needs, mentions, retired: is_retired }
}

fn list(_: Staff<Text>, request: Request, query: PageQuery) -> Page<LessonView> {
  database.read(request, state => {
    Page.of(
      state.catalog.lessons.all().page(query.from, query.limit, (id, lesson) => view(id, lesson))
    )
  })
}

fn show(_: Staff<Text>, request: Request, id: Id) -> LessonView {
  database.read(request, state => view(id, error.found(state.catalog.lessons.get(id))))
}

data NewLesson is Json {
  feature: Id,
  topic: Topic,
  title: Name,
  body: Body,
  needs: Links = [],
  mentions: Links = [],
}

fn save(caller: Staff<Text>, request: Request, id: Id, new: NewLesson) -> Response {
  NewLesson { feature, topic, title, body, needs, mentions } = new
  if topic is :rebalanced(change) and change.direction is not none and change.to is none {
    fail error.with_field(error.bad_request("needs a `to`"), "topic.direction")
  }

  lesson = Lesson { feature, topic, title, body, needs, mentions }
  database.write(request, caller, (state, tx) => {
    access.permit_designing(tx)
    state.catalog.save_lesson(id, lesson)
    http.json_of(200, view(id, lesson))
  })
}

fn retire(caller: Staff<Text>, request: Request, id: Id) -> Response {
  database.write(request, caller, (state, tx) => {
    access.permit_designing(tx)
    state.catalog.retire_lesson(id)
    http.empty(204)
  })
}
