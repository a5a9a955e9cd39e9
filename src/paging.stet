import json { Json }
import server/http
import server/store

type PageSize = Int where 1 <= it <= 200

// `from` is the previous page's `next`.
pub data PageQuery is http.Query { from: Text = "", limit: PageSize = 50 }

pub data Page<Item: Owned> { items: List<Item>, next: Text? }
pub Page<Item: Json> is Json { writes_null = true }

pub fn Page.of<Item: Owned>(take page: store.Page<Item>) -> Page<Item> {
  Page { items: page.items, next: page.next }
}
