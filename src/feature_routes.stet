// Today's game and how it has changed, from which a player picks what she wants to try.
import json { Json }
import time
import server/http { Request, SignedIn }
import server/verbs { Verbs }
import ./catalog { Catalog }
import ./change_views { ChangeView }
import ./changes
import ./dates
import ./features { Id, Values }
import ./paging { Page, PageQuery }
import ./parts { Part }
import ./player { Interests, Player }
import ./state { database }

pub fn add_routes(edit router: http.Router<Text>) {
  router.read("GET /features", list)
  router.read("GET /changes", list_changes)
}

data FeatureView is Json { id: Id, name: Text, values: Values, for_everyone: Bool }

fn list(_: SignedIn<Text>, request: Request, query: PageQuery) -> Page<FeatureView> {
  database.read(request, state => features_page(state.catalog, query))
}

fn features_page(catalog: Catalog, query: PageQuery) -> Page<FeatureView> {
  // Each is in the game, and is shown as it is today.
  claim every item in result.items {
    catalog.latest.row(item.id) is some(feature)
      and feature.fate is :live
      and item.name == feature.name
      and identical(item.values, feature.values)
  }

  page = catalog.latest.all().page(query.from, query.limit, (id, feature) => {
    if not feature.is_live() { return none }
    FeatureView {
      id,
      name: feature.name,
      values: feature.values,
      for_everyone: feature.for_everyone,
    }
  })

  Page.of(page)
}

data Since is http.Query { last_played: time.Date?, last_release: Int? }
data ChangedFeature is Json { feature: Id, name: Text, change: ChangeView, absorbed: List<Part> }

fn list_changes(
  _: SignedIn<Text>,
  request: Request,
  since: Since,
  query: PageQuery,
) -> Page<ChangedFeature> {
  now = Clock.now()
  database.read(request, state => {
    release = dates.last_release(state.catalog, since.last_played, since.last_release, now)
    changes_page(state.catalog, release, query)
  })
}

fn changes_page(catalog: Catalog, release: Int, query: PageQuery) -> Page<ChangedFeature> {
  claim every item in result.items { is_news_since(release, item, catalog) }

  Page.of(
    catalog.latest.all()
      .page(query.from, query.limit, (id, _) => changed_feature(catalog, release, id))
  )
}

fn changed_feature(catalog: Catalog, release: Int, id: Id) -> ChangedFeature? {
  claim if result is some(item) { item.feature == id and is_news_since(release, item, catalog) }
  claim (result is none)
    == (changes.between(catalog.feature_at(id, release), catalog.today(id)) is none)

  (known, today) = (catalog.feature_at(id, release), catalog.today(id))
  change = try changes.between(known, today)
  told = changes.once_told(known, today)
  ChangedFeature {
    feature: id,
    name: told.name,
    change: change_views.view(catalog, told, change),
    absorbed: parts.absorbed_by(catalog, before_any_tour(release), id),
  }
}

// She knows just the game that she left.
fn before_any_tour(release: Int) -> Player { Player(release, Interests { owns: [], wants: [] }) }

// It names nothing that came and went since that release, and shows the net change and what was
// merged into the feature.
spec fn is_news_since(release: Int, item: ChangedFeature, catalog: Catalog) -> Bool {
  (known, today) = (catalog.feature_at(item.feature, release), catalog.today(item.feature))
  (if catalog.has_live(item.feature) { item.name == today.name } else { known?.name == item.name })
    and (if catalog.is_consistent() and item.change is :merged(merged) {
      catalog.has_live(merged.into)
    })
    and changes.between(known, today) is some(change)
    and change_views.shows(item.change, catalog, today, change)
    and parts.are_parts_of(item.feature, item.absorbed, catalog, before_any_tour(release))
}
