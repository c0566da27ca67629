// The face of the disc: everything that turns with it.
import ./cursor
import ./disc { Note }
import ./game
import ./geometry { Point, Spot, along_spoke, hub_radius, rim_radius }
import ./groove { Layout, Site }
import ./pointer

pub view Face() {
  <defs>
    <radialGradient id="dome" cx="0.36" cy="0.28" r="0.8">
      <stop offset="0" stop-color="white" stop-opacity="0.65"/>
      <stop offset="0.4" stop-color="white" stop-opacity="0"/>
      <stop offset="1" stop-color="black" stop-opacity="0.3"/>
    </radialGradient>
  </defs>
  <Engraving layout={game.layout}/>
  if not game.groove.is_finished() {
    <path class="used-room" d={geometry.used_room(game.groove)}/>
  }
  <g class="groove"><Cut outline={geometry.outline(game.groove)}/></g>
  <Cut outline={geometry.line_through(game.layout, pointer.trail)}/>
  <Hub/>
  for site, note in game.puzzle.disc.studs key site {
    <g
      class="stud"
      class.passed={is_passed(site)}
      transform={move_to(Spot.at(site.spoke, site.ring).point(game.layout))}
    >
      <Stud note={note} radius={geometry.stud_radius(game.layout)}/>
    </g>
  }
}

// Whether the groove has gone by inside a site without touching it, so that it never can. A
// beat that's being bent can still get to those in its reach.
fn is_passed(site: Site) -> Bool {
  groove = game.groove
  if cursor.picked_beat is some(beat)
      and site == groove.layout.site(beat, site.ring)
      and cursor.open_rings.has(site.ring) {
    return false
  }

  groove.beat_at(site) is none
    and (groove.is_finished() or any beat in site.spoke..groove.beats() by groove.layout.spokes {
      groove.path[beat] > site.ring
    })
}

pub fn move_to(point: Point) -> Text { "translate({point.text()})" }

// The rings and the spokes, with a dimple wherever they meet.
view Engraving(layout: Layout) {
  <g class="engraving">
    <circle class="border" r={rim_radius}/>
    for ring in 0..layout.rings { <circle r={geometry.ring_radius(layout, F64(ring))}/> }
    for spoke in 0..layout.spokes {
      inner = along_spoke(layout, F64(spoke), hub_radius)
      outer = along_spoke(layout, F64(spoke), rim_radius)
      <path class.border={spoke == 0} d="M{inner.text()}L{outer.text()}"/>
    }
    for site in layout.sites() key site {
      point = Spot.at(site.spoke, site.ring).point(layout)
      <circle class="dimple" cx={point.x} cy={point.y} r="3.5"/>
    }
  </g>
}

// A groove is a dark trench, with freshly cut metal shining at the bottom of it.
pub view Cut(outline: Str) {
  <g class="cut">
    <path class="trench" d={outline} stroke-width={geometry.groove_width}/>
    <path class="gleam" d={outline}/>
  </g>
}

view Hub() {
  <g class="hub">
    <circle class="boss" r={hub_radius}/>
    for petal in 0..12 {
      <ellipse cx="0" cy="-44" rx="17" ry="34" transform="rotate({petal * 30})"/>
    }
    <circle class="spindle" r="15"/>
    <circle fill="url(#dome)" r="15"/>
  </g>
}

view Stud(note: Note, radius: F64) {
  <g class="note-{note.name}">
    <circle class="setting" r={radius}/>
    <circle class="enamel" r={radius - 2.0}/>
    <circle fill="url(#dome)" r={radius - 2.0}/>
    <text font-size={radius * 1.25}>{note.letter}</text>
  </g>
}
