// The routes by which designers record the game's history.
import json { Json }
import time
import server/http { Created, Reply, Request, Response, Staff }
import server/verbs { Verbs }
import ./catalog { Release }
import ./dates
import ./edits { Edit }
import ./features { Name }
import ./state { database }

pub fn add_routes(edit router: http.Router<Text>) {
  router.with(http.Options { max_body: 2_000_000, cpu: 1s }, group => {
    group.write("POST /releases", publish)
  })
}

type Edits = List<Edit> where it.size <= 5_000
data NewRelease is Json { name: Name, date: time.Date, changes: Edits = [] }
data ReleaseView is Json { number: Int, name: Text, date: time.Date }

fn publish(caller: Staff<Text>, request: Request, new: NewRelease) -> Response {
  database.write(request, caller, (state, tx) => {
    // A mistyped year would otherwise block every later release.
    dates.check_has_begun("date", new.date, tx.now)
    number = state.catalog.publish(Release { name: new.name, date: new.date, changes: new.changes })
    Created(ReleaseView { number, name: new.name, date: new.date }).respond()
  })
}
