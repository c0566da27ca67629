import ./catalog { DiscId }
import ./disc { Disc, Tune, differences }
import ./groove { Groove }

// A disc and the tune to get out of it.
pub type Puzzle {
  pub readonly id: DiscId,
  pub readonly disc: Disc,
  pub readonly tune: Tune,
  answer: Groove,  // This is private, so that it can't be given away as a free hint.
}
  // It can be won, and most of its studs are decoys.
  claim @disc.is_won_by(@answer, @tune)
  claim @disc.studs.size > 2 * @tune.beats.count(note => note is not none)

  // It has its grade's spokes and rings, which saved grooves go by, and every stud lies on them.
  claim @disc.layout == @id.grade.layout()
  claim every site, _ in @disc.studs {
    0 <= site.spoke < @disc.layout.spokes and 0 <= site.ring < @disc.layout.rings
  }

// The only way to make a Puzzle, so the foundry can propose whatever it likes.
pub fn Puzzle.if_fair(
  id: DiscId,
  take disc: Disc,
  take tune: Tune,
  take answer: Groove,
) -> Puzzle? {
  if not disc.is_won_by(answer, tune) or disc.studs.size <= 2 * tune.note_count() { return none }
  layout = id.grade.layout()
  if disc.layout != layout or not disc.studs.all((site, _) => layout.has(site)) { return none }
  Puzzle { id, disc, tune, answer }
}

pub fn Puzzle.is_won_by(self, groove: Groove) -> Bool { @disc.is_won_by(groove, @tune) }

// The beats that are wrong so far. Once the groove is finished, those include any notes left over.
pub fn Puzzle.wrong_beats(self, groove: Groove) -> List<Int> {
  claim if groove.is_finished() and groove.layout == @disc.layout {
    result.is_empty() == @is_won_by(groove)
  }

  differences(@disc.play(groove), @tune)
    .filter(beat => groove.is_finished() or beat < groove.beats())
}
