// What every list is asked for with, and sent as.
import codec
import error
import json { Json }
import server/http
import server/store

pub type PageSize = Int where 1 <= it <= 200

// `from` is the previous page's `next`.
pub data Wanted is http.Query { from: Text = "", limit: PageSize = 50 }

pub data Page<T> { items: List<T>, next: Text? }
pub Page<T: Json> is Json { writes_null = true }

// Every list has its own type of place. The store's cursors aren't used, because it takes one that
// it can't read for the first page.
pub fn encode_cursor<T: Json>(place: T) -> Text { codec.base64_url(json.encode(place)) }

// A page of a table's rows, whose `next` is the place of its last item.
pub fn of_rows<T: Owned, Place: Json>(
  take page: store.Page<T>,
  place_of: fn(T) -> Place,
) -> Page<T> {
  next = page.next.map(_ => encode_cursor(place_of(page.items[page.items.size - 1])))
  Page { items: take page.items, next }
}

// Returns none for the first page.
pub fn decode_cursor<T: Json + Owned>(cursor: Str) -> T? { decode_cursor_if<T>(cursor, _ => true) }

// The same, for a list that's narrowed to the places that `is_listed` passes.
pub fn decode_cursor_if<T: Json + Owned>(cursor: Str, is_listed: fn(T) -> Bool) -> T? {
  if cursor == "" { return none }
  place = try_decode<T>(cursor)
  is_valid = place is some(it) and is_listed(it)
  error.check_field("from", if is_valid { place } else { none }, "must be a page's next")
}

fn try_decode<T: Json + Owned>(cursor: Str) -> T? {
  bytes = try codec.from_base64_exact(cursor, codec.base64_url_safe)
  place = try json.try_decode<T>(try bytes.utf8())

  // That would also read another list's place, if it has all of this one's fields and more.
  if encode_cursor(place) == cursor { place } else { none }
}
