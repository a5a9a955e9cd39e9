// The routes by which designers record the game's history. Players can't read it, since it names
// the features that came and went.
import error
import json { Json }
import time
import server/http { Created, Reply, Request, Response, Staff }
import server/verbs { Verbs }
import ./access
import ./catalog { Release }
import ./dates
import ./edits { Edit }
import ./features { Name }
import ./paging { Page, PageQuery }
import ./state { database }

pub fn add_routes(edit router: http.Router<Text>) {
  router.read("GET /releases", list)
  router.read("GET /releases/:number", show)
  router.with(http.Options { max_body: 2_000_000, cpu: 1s }, group => {
    group.write("POST /releases", publish)
  })
}

type Edits = List<Edit> where it.size <= 5_000
data NewRelease is Json { name: Name, date: time.Date, changes: Edits = [] }
data ReleaseHeading is Json { number: Int, name: Text, date: time.Date }
data ReleaseView is Json { number: Int, name: Text, date: time.Date, changes: List<Edit> }

fn list(_: Staff<Text>, request: Request, query: PageQuery) -> Page<ReleaseHeading> {
  database.read(request, state => {
    page = state.catalog.releases.all().page(query.from, query.limit, (number, release) => {
      ReleaseHeading { number, name: release.name, date: release.date }
    })

    Page.of(page)
  })
}

fn show(_: Staff<Text>, request: Request, number: Int) -> ReleaseView {
  database.read(request, state => {
    Release { name, date, changes } = error.found(state.catalog.releases.get(number))
    ReleaseView { number, name, date, changes }
  })
}

fn publish(caller: Staff<Text>, request: Request, new: NewRelease) -> Response {
  database.write(request, caller, (state, tx) => {
    access.permit_designing(tx)

    // A mistyped year would otherwise block every later release.
    dates.check_has_begun("date", new.date, tx.now)
    number = state.catalog.publish(Release { name: new.name, date: new.date, changes: new.changes })
    Created(ReleaseHeading { number, name: new.name, date: new.date }).respond()
  })
}
