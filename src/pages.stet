// Lists that are sent a page at a time.
import json { Json }
import server/http
import server/store

pub type PageSize = Int where 1 <= it <= 50
pub const usual_size = 20

pub data Wanted { from: Text = "", limit: PageSize = usual_size }
pub Wanted is http.Query

// A client passes `next` as `from` to get the following page.
pub data Page<T> { items: List<T>, next: Text? }
pub Page<T: Json> is Json { writes_null = true }

pub fn of<T: Owned>(take page: store.Page<T>) -> Page<T> {
  Page { items: page.items, next: page.next }
}

// Makes a page of the first items. Pass one more than the limit, if there is one, to show that
// another page follows.
pub fn first<T: Copy + Owned>(
  take items: List<T>,
  limit: PageSize,
  cursor_after: fn(T) -> Text,
) -> Page<T> {
  next = if items.size > limit { some(cursor_after(items[limit - 1])) } else { none }
  items.truncate(limit)
  Page { items, next }
}
