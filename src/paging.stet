// What every list is asked for with, and sent as.
import codec
import error
import format { Flat }
import json { Json }
import server/http

pub type PageSize = Int where 1 <= it <= 200

// `from` is the previous page's `next`.
pub data Wanted is http.Query { from: Text = "", limit: PageSize = 50 }

// The same, for a list that can be narrowed to one machine.
pub data WantedForMachine is http.Query { machine: Text? = none, page: Flat<Wanted> }

pub data Page<T> { items: List<T>, next: Text? }
pub Page<T: Json> is Json { writes_null = true }

// Its `next` is a cursor for the place of its last item. Every list has its own type of place, and
// clients may hold a cursor across an upgrade, so keep those types' fields as they are. The store's
// cursors aren't used, because it takes one that it can't read for the first page.
pub fn page<T: Owned, Place: Json>(
  take items: List<T>,
  has_more: Bool,
  place_of: fn(T) -> Place,
) -> Page<T> {
  next: Text? = if has_more { encode_cursor(place_of(items[items.size - 1])) } else { none }
  Page { items, next }
}

fn encode_cursor<Place: Json>(place: Place) -> Text { codec.base64_url(json.encode(place)) }

// Returns none for the first page.
pub fn decode_cursor<Place: Json + Owned>(cursor: Str) -> Place? {
  if cursor == "" { return none }
  bytes = codec.from_base64_exact(cursor, codec.base64_url_safe) else fail bad_cursor()
  place = json.try_decode<Place>(bytes.utf8() else fail bad_cursor()) else fail bad_cursor()

  // That would also read another list's place, if it has all of this one's fields and more.
  if encode_cursor(place) != cursor { fail bad_cursor() }
  place
}

pub fn bad_cursor() -> error.Error {
  error.with_field(error.new_with_cause(400, "must be a page's next", :invalid), "from", "from")
}
