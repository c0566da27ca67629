// The ring round the disc. At the end of each spoke, it shows what the tune needs there next.
import ./face { move_to }
import ./game
import ./geometry { along_spoke }
import ./judging
import ./playback

const cue_radius = 471.0

pub view Bezel() {
  // While the tune plays, the cues follow that and not the cutter.
  live first = playback.sounding_beat else game.groove.beats()

  // The spoke just behind has no cue, which would look like the note for the beat just cut.
  live end = min(@first + game.layout.spokes - 1, game.puzzle.tune.beats.size)

  if playback.sounding_beat is not none or not game.groove.is_finished() {
    for beat in @first..@end {
      <g
        class="cue"
        class.next={beat == @first}
        opacity={1.0 - 0.4 * F64(beat - @first) / F64(game.layout.spokes)}
        transform={move_to(along_spoke(game.layout, F64(beat), cue_radius))}
      >
        <Cue beat={beat}/>
      </g>
    }
  }
}

view Cue(beat: Int) {
  match game.puzzle.tune.note_on(beat) {
    none => <g class="note-rest"><circle r="21"/><text>"–"</text></g>
    some(_) if judging.is_tune_hidden => <g class="note-hidden"><circle r="21"/><text>"?"</text></g>
    some(note) => <g class="note-{note.name}"><circle r="21"/><text>{note.letter}</text></g>
  }
}
