// Long lists are sent a page at a time. A page's `next` is the following request's `from`.
import json { Json }
import server/http
import server/store

pub type PageSize = Int where 1 <= it <= 200
pub data Wanted is http.Query { from: Text = "", limit: PageSize = 50 }

pub data Page<Item: Owned> { items: List<Item>, next: Text? }
pub Page<Item: Json> is Json { writes_null = true }

pub fn of<Item: Owned>(take page: store.Page<Item>) -> Page<Item> {
  Page { items: take page.items, next: take page.next }
}
