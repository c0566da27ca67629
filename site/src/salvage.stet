// Reading what's left of a save that can't be read as a whole.
import json
import ./progress { Progress, Record }

// Every record and setting that can be read.
pub fn progress_in(text: Str) -> Progress {
  var progress = Progress()
  for (name, value) in members(text) {
    match name {
      "records" => progress = progress.with_records(readable_records(members(value)))
      "last_disc" => progress.last_disc = json.try_decode<Text>(value) else continue
      "is_by_ear" => progress.is_by_ear = json.try_decode<Bool>(value) else continue
      else => {}
    }
  }

  progress
}

fn readable_records(texts: [(Text, Text)]) -> Map<Text, Record> {
  // A record that can be read is kept, whatever the others are like, and none is made up.
  claim every (key, text) in texts {
    if json.try_decode<Record>(text) is not none { result.has(key) }
  }

  claim every key, record in result {
    any (name, text) in texts { name == key and json.try_decode<Record>(text) == record }
  }

  var records = Map<Text, Record>()
  for (key, text) in texts {
    if json.try_decode<Record>(text) is some(record) { records[key] = record }
  }

  records
}

// The name and the text of each member of a JSON object. Any other text has none. The values are
// left unread, so that nothing in one can spoil the rest.
fn members(text: Str) -> List<(Text, Text)> {
  options = json.Options { max_depth: 1, keep_deeper_raw: true, allow_duplicates: true }
  var found = List<(Text, Text)>()
  {
    object = json.parse_with(text, options)
    for member in object.root().entries() { found.push((member.name, member.value.raw().text())) }
  } catch _ {
    return []
  }

  found
}
