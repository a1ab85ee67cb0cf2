// What every list is asked for with, and sent as.
import codec
import error
import json { Json }
import server/http

pub type PageSize = Int where 1 <= it <= 200

// `from` is the previous page's `next`.
pub data Wanted is http.Query { from: Text = "", limit: PageSize = 50 }

pub data Page<T> { items: List<T>, next: Text? }
pub Page<T: Json> is Json { writes_null = true }

// These two are for a list that's worked out on each request, and isn't one of the store's tables.
pub fn encode_cursor<T: Json>(place: T) -> Text { codec.base64_url(json.encode(place)) }

// Returns none for the first page.
pub fn decode_cursor<T: Json + Owned>(cursor: Str) -> T? {
  if cursor == "" { return none }
  error.check_field("from", try_decode<T>(cursor), "must be a page's next")
}

fn try_decode<T: Json + Owned>(cursor: Str) -> T? {
  bytes = try codec.from_base64_exact(cursor, codec.base64_url_safe)
  json.try_decode<T>(try bytes.utf8())
}
