// The marks on the disc: the cutter or the picked beat, where it can go, and any hint.
import ./cursor
import ./face { move_to }
import ./game
import ./geometry { Spot, hub_radius }
import ./pointer
import ./remarks

pub view Cutter() {
  live next_beat = game.groove.beats()

  <Openings/>
  if pointer.pull is none and cursor.aimed_ring is some(ring) {
    // It stops short, so as not to hide the letter of the stud that it leads to.
    plan = geometry.toward(game.groove, 1.0, F64(ring))[..geometry.pieces - 1]
    <path class="plan" d={geometry.line_through(game.layout, plan)}/>
  } else if pointer.pull is none and @next_beat == 0 {
    <path class="plan" d={geometry.line_through(game.layout, geometry.setting_out())}/>
  }
  if pointer.trail.last() is some(tip) {
    <g
      class="cutter"
      class.waiting={@next_beat == 0 and pointer.pull is none}
      transform={move_to(tip.point(game.layout))}
    >
      <circle class="halo" r={geometry.stud_radius(game.layout) + 5.0}/>
      if pointer.pull is not none
          or game.puzzle.disc.note_at(@next_beat - 1, game.groove.head()) is none {
        <path class="diamond" d="M0 -14L11 0L0 14L-11 0Z"/>
      }
    </g>
  }
}

// This takes the cutter's place while the player is bending.
pub view Bender(picked: Size) {
  live radius = geometry.stud_radius(game.layout) + 5.0

  <Openings/>
  for beat in cursor.gave_way {
    <circle class="gave-way" transform={move_to_beat(beat)} r={@radius}/>
  }
  <circle class="picked" transform={move_to_beat(picked)} r={@radius}/>
}

fn move_to_beat(beat: Int) -> Text {
  move_to(Spot.at(beat, game.groove.ring_at(beat)).point(game.layout))
}

view Openings() {
  for ring in cursor.open_rings { <Opening beat={cursor.working_beat} ring={ring}/> }
}

// A place where the next beat can be cut, or that the picked one can reach.
view Opening(beat: Int, ring: Int) {
  live is_hub = ring == game.layout.hub()

  <circle
    class="opening"
    class.aimed={cursor.aimed_ring == ring}
    transform={if not @is_hub { move_to(Spot.at(beat, ring).point(game.layout)) }}
    r={if @is_hub { hub_radius - 8.0 } else { geometry.ring_gap(game.layout) / 2.0 }}
  />
}

pub view HintMark() {
  match remarks.shown_hint {
    some(:take_ring(ring)) => <Pointer beat={game.groove.beats()} ring={ring} is_warning={false}/>
    some(:went_wrong(beat)) => <Pointer
      beat={beat}
      ring={game.groove.ring_at(beat)}
      is_warning={true}
    />
    else => {}
  }
}

// The place that a hint is about.
view Pointer(beat: Int, ring: Int, is_warning: Bool) {
  <g
    class="pointer"
    class.astray={is_warning}
    transform={move_to(Spot.at(beat, ring).point(game.layout))}
  >
    <circle r={geometry.ring_gap(game.layout) * 0.7}/>
  </g>
}
