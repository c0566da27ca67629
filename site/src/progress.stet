// What the player has done so far, which is all that's saved.
import json { Json }
import ./catalog { DiscId, Grade }

// `draft` is the groove as it was left, and `winning` is the latest one that won, if any has.
pub data Record { draft: List<Int> = [], winning: List<Int> = [], needed_hint: Bool = false }
Record is Json

pub fn Record.is_solved(self) -> Bool { not @winning.is_empty() }
pub fn Record.has_star(self) -> Bool { @is_solved() and not @needed_hint }

pub type Event = drew(List<Int>) | took_hint | won(List<Int>)

// The records are by their discs' keys.
pub data Progress {
  records: Map<Text, Record> = Map(),
  last_disc: Text = "",
  is_by_ear: Bool = false,
}

pub Progress is Json

pub fn Progress.record(self, key: Str) -> Record { @records.get(key) else Record {} }

pub fn Progress.note(edit self, key: Str, event: Event) {
  require event is not :won([])

  // Nothing that the player does later takes away a solved disc or its star.
  claim every other, before in old @records {
    (@record(other).is_solved() or not before.is_solved())
      and (@record(other).has_star() or not before.has_star())
  }

  edit record = @records.get_or_insert(key, Record {})
  match event {
    :drew(rings) => record.draft = rings
    :took_hint => if not record.is_solved() { record.needed_hint = true }
    :won(rings) => record.winning = rings
  }
}

pub fn Progress.first_unsolved(self, grade: Grade) -> DiscId {
  var id = DiscId { grade, number: 1 }
  while @record(id.key()).is_solved() { id.number += 1 }
  id
}

const shelf_width = 6

// The discs of a grade to offer: whole rows as far as the first that's unsolved, and then any later
// ones that have been played.
pub fn Progress.shelf(self, grade: Grade) -> List<DiscId> {
  count = @first_unsolved(grade).number.ceil_div(shelf_width) * shelf_width
  later = @records.keys()
    .filter_map(key => DiscId.parse(key))
    .filter(id => id.grade == grade and id.number > count)
  List.filled_by(count, i => DiscId { grade, number: i + 1 }) + later.sorted_by(id => id.number)
}
