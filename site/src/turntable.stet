// The disc on its turntable.
import ./face { Face }
import ./geometry { picture_size }

pub const view_box = "{-picture_size / 2.0} {-picture_size / 2.0} {picture_size} {picture_size}"

pub view Turntable() {
  <div class="turntable">
    // The light on the bronze stays where it is while the disc turns, so it's a layer of its own.
    <div class="bronze" style.width="{200.0 * geometry.disc_radius / picture_size}%"></div>
    <svg class="platter" viewBox={view_box} aria-hidden="true">
      <defs>
        <radialGradient id="dome" cx="0.36" cy="0.28" r="0.8">
          <stop offset="0" stop-color="white" stop-opacity="0.65"/>
          <stop offset="0.4" stop-color="white" stop-opacity="0"/>
          <stop offset="1" stop-color="black" stop-opacity="0.3"/>
        </radialGradient>
      </defs>
      <Face/>
    </svg>
  </div>
}
