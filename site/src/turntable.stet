// The disc on its turntable.
import ./cursor
import ./face { Face }
import ./bezel { Bezel }
import ./cutter { Bender, Cutter, HintMark }
import ./game
import ./geometry { Point, Spot, picture_size }
import ./judging
import ./needle { Needle, Ripples }
import ./playback
import ./pointer
import ./presses

const view_box = "{-picture_size / 2.0} {-picture_size / 2.0} {picture_size} {picture_size}"

pub view Turntable() {
  <div
    class="turntable"
    class.spinning={playback.is_spinning}
    class.won={judging.is_won}
    style.--coast="{playback.coast_ms}ms"
  >
    // The light on the bronze stays where it is while the disc turns, so it's a layer of its own.
    <div class="bronze" style.width="{200.0 * geometry.disc_radius / picture_size}%"></div>
    <div class="platter" style.rotate="{-360.0 * playback.turned}deg" aria-hidden="true">
      <svg viewBox={view_box}><Face/></svg>
      <svg viewBox={view_box}>
        <Ripples/>
        if cursor.picked_beat is some(beat) {
          <Bender picked={beat}/>
        } else if not playback.is_spinning and not judging.is_won {
          <Cutter/>
        }
        if not playback.is_spinning and not judging.is_won { <HintMark/> }
      </svg>
    </div>
    <svg
      class="overlay"
      viewBox={view_box}
      role="img"
      aria-label="The disc"
      on.pointerdown={press(event)}
      on.pointermove={pointer.move(event.id, spot_of(event))}
      on.pointerup={pointer.up(event.id)}
      on.pointercancel={pointer.cancel(event.id)}
      on.contextmenu.prevent={}
      on.pointerleave={pointer.leave()}
    >
      if playback.is_spinning { <Needle/> } else { <Bezel/> }
    </svg>
  </div>
}

// A hand on a spinning disc stops it. It cuts nothing until the disc is upright, since `spot_of`
// takes it to be.
fn press(event: PointerEvent) {
  if event.button != 0 { return }
  if playback.is_spinning {
    playback.stop()
  } else if not playback.is_coasting and not presses.is_stray(event) {
    pointer.down(event.id, spot_of(event), picture_size / event.width)
  }
}

fn spot_of(event: PointerEvent) -> Spot {
  Point {
    x: (event.x / event.width - 0.5) * picture_size,
    y: (event.y / event.height - 0.5) * picture_size,
  }.spot(game.layout)
}
