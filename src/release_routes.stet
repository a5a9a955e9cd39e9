// The routes by which designers record the game's history.
import json { Json }
import time
import server/http { Created, Reply, Request, Response, Staff }
import server/verbs { Verbs }
import ./catalog { Name, Release }
import ./dates
import ./state { database }

pub fn add_routes(edit router: http.Router<Text>) { router.write("POST /releases", publish) }

data NewRelease is Json { name: Name, date: time.Date }
data ReleaseView is Json { number: Int, name: Text, date: time.Date }

fn publish(caller: Staff<Text>, request: Request, new: NewRelease) -> Response {
  database.write(request, caller, (state, tx) => {
    // A mistyped year would otherwise block every later release.
    dates.check_has_begun("date", new.date, tx.now)
    number = state.catalog.publish(Release { name: new.name, date: new.date })
    Created(ReleaseView { number, name: new.name, date: new.date }).respond()
  })
}
