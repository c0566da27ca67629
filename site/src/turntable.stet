// The disc on its turntable.
import ./face { Face }
import ./bezel { Bezel }
import ./cutter { Cutter }
import ./game
import ./geometry { Point, Spot, picture_size }

pub const view_box = "{-picture_size / 2.0} {-picture_size / 2.0} {picture_size} {picture_size}"

pub view Turntable() {
  <div class="turntable">
    // The light on the bronze stays where it is while the disc turns, so it's a layer of its own.
    <div class="bronze" style.width="{200.0 * geometry.disc_radius / picture_size}%"></div>
    <svg class="platter" viewBox={view_box} aria-hidden="true">
      <defs>
        <radialGradient id="dome" cx="0.36" cy="0.28" r="0.8">
          <stop offset="0" stop-color="white" stop-opacity="0.65"/>
          <stop offset="0.4" stop-color="white" stop-opacity="0"/>
          <stop offset="1" stop-color="black" stop-opacity="0.3"/>
        </radialGradient>
      </defs>
      <Face/>
    </svg>
    <svg
      class="overlay"
      viewBox={view_box}
      role="img"
      aria-label="The disc"
      on.pointerdown={if event.button == 0 { game.pointer_down(event.id, spot_of(event)) }}
      on.pointermove={game.pointer_move(event.id, spot_of(event))}
      on.pointerup={game.pointer_up(event.id)}
      on.pointercancel={game.pointer_cancel(event.id)}
      on.pointerleave={game.pointer_leave()}
    >
      <Bezel/>
      <Cutter/>
    </svg>
  </div>
}

fn spot_of(event: PointerEvent) -> Spot {
  Point {
    x: (event.x / event.width - 0.5) * picture_size,
    y: (event.y / event.height - 0.5) * picture_size,
  }.spot(game.layout)
}
