// The disc on its turntable.
import ./cursor
import ./face { Face }
import ./bezel { Bezel }
import ./cutter { Bender, Cutter, HintMark }
import ./geometry { picture_size }
import ./judging
import ./needle { Needle, Ripples }
import ./playback
import ./pointer

const view_box = "{-picture_size / 2.0} {-picture_size / 2.0} {picture_size} {picture_size}"

pub view Turntable() {
  <div
    class="turntable"
    class.spinning={playback.is_spinning}
    class.won={judging.is_won}
    style.--coast="{playback.coast_ms}ms"
  >
    // The light on the bronze stays where it is while the disc turns, so it's a layer of its own.
    <div class="bronze" style.width="{200.0 * geometry.disc_radius / picture_size}%"></div>
    <div class="platter" style.rotate="{-360.0 * playback.turned}deg" aria-hidden="true">
      <svg viewBox={view_box}><Face/></svg>
      <svg viewBox={view_box}>
        <Ripples/>
        if cursor.picked_beat is some(beat) {
          <Bender picked={beat}/>
        } else if not playback.is_spinning and not judging.is_won {
          <Cutter/>
        }
        if not playback.is_spinning and not judging.is_won { <HintMark/> }
      </svg>
    </div>
    <svg
      class="overlay"
      viewBox={view_box}
      role="img"
      aria-label="The disc"
      on.pointerdown={pointer.down(event)}
      on.pointermove={pointer.move(event)}
      on.pointerup={pointer.up(event)}
      on.pointercancel={pointer.cancel(event)}
      on.contextmenu.prevent={}
      on.pointerleave={pointer.leave()}
    >
      if playback.is_spinning { <Needle/> } else { <Bezel/> }
    </svg>
  </div>
}
