// Today's game and how it has changed, from which a player picks what she wants to try.
import json { Json }
import time
import server/http { Request, SignedIn }
import server/verbs { Verbs }
import ./change_views { ChangeView }
import ./changes
import ./dates
import ./features { Values }
import ./paging { Page, Wanted }
import ./state { database }

pub fn add_routes(edit router: http.Router<Text>) {
  router.read("GET /features", list)
  router.read("GET /changes", list_changes)
}

data FeatureView is Json { id: Text, name: Text, values: Values, for_everyone: Bool }

fn list(_: SignedIn<Text>, request: Request, wanted: Wanted) -> Page<FeatureView> {
  database.read(request, state => {
    page = state.catalog.latest.all().page(wanted.from, wanted.limit, (id, feature) => {
      if not feature.is_live() { return none }
      FeatureView {
        id,
        name: feature.name,
        values: feature.values,
        for_everyone: feature.for_everyone,
      }
    })

    Page.of(page)
  })
}

data Since is http.Query { last_played: time.Date?, last_release: Int? }
data ChangedFeature is Json { feature: Text, name: Text, change: ChangeView }

fn list_changes(
  _: SignedIn<Text>,
  request: Request,
  since: Since,
  wanted: Wanted,
) -> Page<ChangedFeature> {
  now = Clock.now()
  database.read(request, state => {
    catalog = state.catalog
    release = dates.last_release(catalog, since.last_played, since.last_release, now)
    page = catalog.latest.all().page(wanted.from, wanted.limit, (id, _) => {
      (known, today) = (catalog.feature_at(id, release), catalog.today(id))
      change = try changes.between(known, today)
      told = changes.once_told(known, today)
      ChangedFeature {
        feature: id,
        name: told.name,
        change: change_views.view(catalog, told, change),
      }
    })

    Page.of(page)
  })
}
