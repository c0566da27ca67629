// The spoke being worked on, enlarged for a phone, where its studs are too small to press.
import icons { Icon }
import ./cursor
import ./game
import ./steering { steer }
import ./strays { EditButton }
import ./wording { beat_name, place_name }

pub view Spoke() {
  <div class="spoke">
    if cursor.is_bending or not game.groove.is_finished() {
      <div
        class="rings"
        role="group"
        aria-label="The spoke of {beat_name(game.layout, cursor.working_beat)}"
      >
        for ring in 0..=game.layout.hub() { <Ring beat={cursor.working_beat} ring={ring}/> }
      </div>
    }
  </div>
}

view Ring(beat: Size, ring: Int) {
  <EditButton
    class="plain"
    class.aimed={ring == cursor.aimed_ring}
    class.picked={ring == game.groove.path.get(beat)}
    aria-label="{if cursor.is_bending { "Bend" } else { "Cut" }} to {place_name(game.puzzle, beat, ring)}"
    disabled={not cursor.open_rings.has(ring)}
    on.use={steer(:to_ring(ring))}
  >
    if ring == game.layout.hub() {
      <span class="boss"><Icon name={icons.flower}/></span>
    } else if game.puzzle.disc.note_at(beat, ring) is some(note) {
      <span class="enamel note-{note.name}">{note.letter}</span>
    } else {
      <span class="dimple"></span>
    }
  </EditButton>
}
