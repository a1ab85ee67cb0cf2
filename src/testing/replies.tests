// Reads the lists in a reply as lines of text, which are short to write and easy to compare.
import server/scenarios { Reply }

// Each item of the list at `path`, written by a template such as `{name} has {peers.agree}`. A
// field that's a string is shown without its quotes, and any other as JSON.
pub fn rows(reply: Reply, template: Str, path: Str = "items") -> List<Text> {
  List.filled_by(reply.int_at("{path}.size"), i => {
    var row = ""
    for piece in template.split('}') {
      (words, field) = piece.cut('{')
      row.add(words)
      at = "{path}.{i}.{field else continue}"
      row.add(
        if reply.json_at(at).starts_with(`"`) { reply.text_at(at) } else { reply.json_at(at) }
      )
    }

    row
  })
}
