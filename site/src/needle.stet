// The needle that plays the disc, and the ripples of the studs that it strikes.
import ./face { move_to }
import ./game
import ./geometry { Spot, picture_size }
import ./playback

// It stays at the top while the disc turns under it, and slides in and out with the groove.
pub view Needle() {
  live tip = -geometry.ring_radius(game.layout, playback.needle_ring)

  <g class="needle">
    <path class="arm" d="M0 {-picture_size / 2.0 + 28.0}V{@tip - 34.0}"/>
    <circle class="mount" cy={-picture_size / 2.0 + 28.0} r="17"/>
    <path class="stylus" transform="translate(0 {@tip})" d="M0 0L-12 -26L0 -42L12 -26Z"/>
  </g>
}

// These turn with the disc. Each is drawn for a few beats, which lets its animation finish.
pub view Ripples() {
  if playback.is_spinning and playback.sounding_beat is some(now) {
    for beat in max(playback.first_beat, now - 3)..=now {
      note = game.played.note_on(beat) else continue
      <g transform={move_to(Spot.at(beat, game.groove.ring_at(beat)).point(game.layout))}>
        <circle class="ripple note-{note.name}" r={geometry.stud_radius(game.layout)}/>
      </g>
    }
  }
}
