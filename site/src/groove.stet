// The groove, and the rules of where it may go.
//
// A disc has spokes, one for each beat of a lap, and rings, counted inward from 0. A groove is the
// ring on which it passes each spoke in turn, so it can only ever advance around the disc.

// The most rings that the cutter can move in or out from one beat to the next.
pub const reach = 2

// The groove starts here, just outside the first ring and one spoke before the first beat.
pub const rim = -1

pub data Layout { spokes: Int, rings: Int } where 4 <= spokes <= 16 and 2 <= rings <= 12

// A place where a spoke meets a ring.
pub data Site { spoke: Int, ring: Int }

// The hub lies where the next ring inward would be.
pub fn Layout.hub(self) -> Int { @rings }

pub fn Layout.site(self, beat: Int, ring: Int) -> Site {
  Site { spoke: beat.floor_mod(@spokes), ring }
}

pub fn Layout.has(self, site: Site) -> Bool {
  0 <= site.spoke < @spokes and 0 <= site.ring < @rings
}

pub fn Layout.sites(self) -> List<Site> {
  List.filled_by(@spokes * @rings, i => Site { spoke: i % @spokes, ring: i / @spokes })
}

pub type Groove { pub readonly layout: Layout, pub readonly path: List<Int> }
  // It stays on the disc, and it stops when it reaches the hub.
  claim every ring in @path { 0 <= ring <= @layout.rings }
  claim every beat in 1..@path.size { @path[beat - 1] < @layout.rings }

  // It sets out from the rim, and never swerves by more than two rings.
  claim if @path.size > 0 { @path[0] <= 1 }
  claim every beat in 1..@path.size { -2 <= @path[beat] - @path[beat - 1] <= 2 }

  // Each lap runs inside the one before it.
  claim every beat in @layout.spokes..@path.size { @path[beat] > @path[beat - @layout.spokes] }

pub fn Groove.new(layout: Layout) -> Groove { Groove { layout, path: [] } }

// Follows `rings` for as long as the rules allow.
pub fn Groove.along(layout: Layout, rings: [Int]) -> Groove {
  claim result.layout == layout and rings.starts_with(result.path)
  claim result.path.size == rings.size or not result.can_cut(rings[result.path.size])

  var groove = Groove(layout)
  for ring in rings {
    if not groove.cut(ring) { break }
  }

  groove
}

// How many beats have been cut, which is also the number of the next one, counting from 0.
pub fn Groove.beats(self) -> Size { @path.size }

// The ring that the groove is on at any beat. It waits at the rim before its first beat, and it
// stays where it ended after its last.
pub fn Groove.ring_at(self, beat: Int) -> Int {
  if beat < 0 or @path.is_empty() { rim } else { @path[min(beat, @path.size - 1)] }
}

// The beat on which the groove passes a site, if it does.
pub fn Groove.beat_at(self, site: Site) -> Size? {
  for beat, ring in @path {
    if @layout.site(beat, ring) == site { return beat }
  }

  none
}

// The ring that the cutter has reached.
pub fn Groove.head(self) -> Int { @ring_at(@beats() - 1) }

pub fn Groove.is_finished(self) -> Bool {
  claim result == (@path.last() == @layout.rings)

  @head() == @layout.hub()
}

// The ring that the lap before took on the next beat's spoke.
pub fn Groove.wall(self) -> Int { @ring_at(@beats() - @layout.spokes) }

// The next beat can be cut on any ring from `outermost` to `innermost`.
pub fn Groove.outermost(self) -> Int { max(@head() - reach, @wall() + 1) }
pub fn Groove.innermost(self) -> Int { min(@head() + reach, @layout.hub()) }

pub fn Groove.can_cut(self, ring: Int) -> Bool {
  spec beat = @path.size
  spec from = @path.last() else -1
  claim result
    == (from < @layout.rings
      and 0 <= ring <= @layout.rings
      and from - 2 <= ring <= from + 2
      and (beat < @layout.spokes or ring > @path[beat - @layout.spokes]))

  not @is_finished() and @outermost() <= ring <= @innermost()
}

pub fn Groove.open_rings(self) -> List<Int> {
  claim every ring: Int { result.has(ring) == @can_cut(ring) }

  List.filled_by(@layout.hub() + 1, ring => ring).filter(ring => @can_cut(ring))
}

// The ring nearest to `ring` on which the next beat can be cut. There always is one, so a player
// can spoil the tune but can never be boxed in.
pub fn Groove.nearest_open(self, ring: Int) -> Int {
  claim @is_finished() or @can_cut(result)
  claim if @can_cut(ring) { result == ring }

  max(@outermost(), min(ring, @innermost()))
}

// Cuts the next beat on `ring`, or returns false if the rules forbid it.
pub fn Groove.cut(edit self, ring: Int) -> ignorable Bool {
  claim result == (old self).can_cut(ring)
  claim @layout == old @layout
  claim @path == if result { old @path + [ring] } else { old @path }

  if not @can_cut(ring) { return false }
  @path.push(ring)
  true
}

// Keeps only the first `beats` beats.
pub fn Groove.rewind(edit self, beats: Size) {
  claim @layout == old @layout
  claim @path == (old @path)[..min(beats, old @path.size)]

  @path.truncate(min(beats, @path.size))
}

pub fn Groove.first_beats(self, beats: Size) -> Groove {
  var shorter = copy self
  shorter.rewind(beats)
  shorter
}

// However many laps apart, the groove never comes back to a ring that it has used on a spoke.
pub proof fn later_laps_lie_inside(groove: Groove, beat: Size, laps: Size) {
  require beat + laps * groove.layout.spokes < groove.path.size
  claim groove.path[beat + laps * groove.layout.spokes] >= groove.path[beat] + laps

  if laps > 0 { later_laps_lie_inside(groove, beat, laps - 1) }
}
