// Which discs to offer the player, in the cabinet and after a win.
import ./catalog { DiscId, DiscNumber, Grade }
import ./progress { Progress }

pub fn first_unsolved(progress: Progress, grade: Grade) -> DiscId {
  claim result.grade == grade and not progress.record(result.key()).is_solved()
  claim every number: DiscNumber {
    if number < result.number { progress.record(DiscId { grade, number }.key()).is_solved() }
  }

  var id = DiscId { grade, number: 1 }
  while progress.record(id.key()).is_solved() { id.number += 1 }
  id
}

const shelf_width = 6

// The discs of a grade to offer: whole rows as far as the first that's unsolved, and then any later
// ones that have been played.
pub fn shelf(progress: Progress, grade: Grade) -> List<DiscId> {
  count = first_unsolved(progress, grade).number.ceil_div(shelf_width) * shelf_width
  later = progress.keys()
    .filter(key => DiscId.parse(key)?.key() == key)
    .filter_map(key => DiscId.parse(key))
    .filter(id => id.grade == grade and id.number > count)
  List.filled_by(count, i => DiscId { grade, number: i + 1 }) + later.sorted_by(id => id.number)
}
