// The spoke being worked on, enlarged for a phone, where its studs are too small to press.
import icons { Icon }
import ./game
import ./presses
import ./wording { beat_name, place_name }

pub view Spoke() {
  <div class="spoke">
    if game.is_bending or not game.groove.is_finished() {
      <div
        class="rings"
        role="group"
        aria-label="The spoke of {beat_name(game.layout, game.working_beat)}"
      >
        for ring in 0..=game.layout.hub() { <Ring beat={game.working_beat} ring={ring}/> }
      </div>
    }
  </div>
}

view Ring(beat: Size, ring: Int) {
  <button
    class="plain"
    class.aimed={ring == game.aimed_ring}
    class.picked={ring == game.groove.path.get(beat)}
    aria-label="{if game.is_bending { "Bend" } else { "Cut" }} to {place_name(game.puzzle, beat, ring)}"
    disabled={not game.open_rings.has(ring)}
    on.click={
      if not presses.is_meant(event) { return }
      if game.is_bending { game.bend_to(ring) } else { game.cut_at(ring) }
    }
  >
    if ring == game.layout.hub() {
      <span class="boss"><Icon name={icons.flower}/></span>
    } else if game.puzzle.disc.note_at(beat, ring) is some(note) {
      <span class="enamel note-{note.name}">{note.letter}</span>
    } else {
      <span class="dimple"></span>
    }
  </button>
}
