// Today's game, from which a player picks what she wants to try.
import json { Json }
import server/http { Request, SignedIn }
import server/verbs { Verbs }
import ./features { Values }
import ./paging { Page, Wanted }
import ./state { database }

pub fn add_routes(edit router: http.Router<Text>) { router.read("GET /features", list) }

data FeatureView is Json { id: Text, name: Text, values: Values, for_everyone: Bool }

fn list(_: SignedIn<Text>, request: Request, wanted: Wanted) -> Page<FeatureView> {
  database.read(request, state => {
    page = state.catalog.latest.all().page(wanted.from, wanted.limit, (id, feature) => {
      if not feature.is_live() { return none }
      FeatureView {
        id,
        name: feature.name,
        values: feature.values,
        for_everyone: feature.for_everyone,
      }
    })

    Page.of(page)
  })
}
