// Bending a groove: one beat moves along its spoke, and the others give way as little as they can.
// This knows nothing of studs or tunes, so it can't give a hint away.
import ./groove { Groove, reach }

// The picked beat, and the groove from which each of its moves is worked out.
pub type Bend { pub readonly start: Groove, pub readonly beat: Size }
  claim @beat < @start.path.size and @start.path[@beat] < @start.layout.rings

// How many beats can be picked, which is all but the hub's.
pub fn pickable_beats(groove: Groove) -> Size {
  groove.beats() - if groove.is_finished() { 1 } else { 0 }
}

// Picks the nearest beat to `beat` that can be picked.
pub fn Bend.near(groove: Groove, beat: Int) -> Bend? {
  claim (result is none) == groove.path.is_empty()
  claim if result is some(bend) { bend.start == groove }
  claim if 0 <= beat < groove.path.size and groove.path[beat] < groove.layout.rings {
    result?.beat == beat
  }

  if groove.beats() == 0 { return none }
  Bend { start: groove, beat: beat.clamp(0, pickable_beats(groove) - 1) }
}

// Whether a groove is one that a bend to `ring` might give, however far the other beats go. Like
// every Groove, it keeps the rules.
spec fn Bend.allows(self, ring: Int, groove: Groove) -> Bool {
  groove.layout == @start.layout
    and groove.path.size == @start.path.size
    and groove.is_finished() == @start.is_finished()
    and groove.path[@beat] == ring
}

// The groove with the picked beat on `ring`, or none if there's no room for that.
pub fn Bend.to(self, ring: Int) -> Groove? {
  claim if result is some(bent) { @allows(ring, bent) }

  // It's refused only when there's no room, and no beat moves further than it must.
  claim every other: Groove {
    if @allows(ring, other) {
      result is some(bent) and every beat, was in @start.path {
        (bent.path[beat] - was).abs() <= (other.path[beat] - was).abs()
      }
    }
  }

  // A small move can't wreck the rest of the groove, and moving back leaves nothing out of place.
  spec distance = (ring - @start.path[@beat]).abs()
  claim if result is some(bent) {
    every beat, was in @start.path { (bent.path[beat] - was).abs() <= distance }
  }

  claim if distance == 0 { result == @start }
  claim terminates

  layout = @start.layout
  if not (0 <= ring < layout.hub()) { return none }
  is_inward = ring > @start.path[@beat]
  var path = copy @start.path
  path[@beat] = ring

  // Every beat that gives way goes the same way as the picked one, and just far enough to mend one
  // tie. That may break another.
  while broken_tie(path, layout.spokes) is some(tie) {
    invariant path.size == @start.path.size and path[@beat] == ring
    invariant every beat, was in @start.path { (path[beat] - was).abs() <= distance }
    invariant every beat, was in @start.path {
      path[beat] == was
        or (was < layout.rings
          and 0 <= path[beat] < layout.rings
          and (path[beat] > was) == is_inward)
    }

    // A beat that has moved has had to: every groove that would do takes it at least as far.
    invariant every other: Groove {
      if @allows(ring, other) {
        every beat, was in @start.path {
          path[beat] == was
            or if is_inward {
              other.path[beat] >= path[beat]
            } else {
              other.path[beat] <= path[beat]
            }
        }
      }
    }

    decreases if is_inward { path.size * layout.rings - path.sum() } else { path.sum() }

    (beat, needed) = if is_inward {
      (tie.inner, path[tie.outer] + tie.gap)
    } else {
      (tie.outer, path[tie.inner] - tie.gap)
    }

    is_fixed = beat == @beat or path[beat] == layout.hub()
    if is_fixed or not (0 <= needed < layout.hub()) { return none }
    path[beat] = needed
  }

  // The first beat may have been pulled out of the rim's reach.
  bent = Groove.along(layout, path)
  if bent.beats() == path.size { bent } else { none }
}

// A rule between two beats: `inner` lies at least `gap` rings inside `outer`. The limit on a swerve
// is a gap of less than 0.
data Tie { outer: Size, inner: Size, gap: Int }

fn broken_tie(path: [Int], spokes: Size) -> Tie? {
  for beat in 1..path.size {
    if path[beat] < path[beat - 1] - reach {
      return Tie { outer: beat - 1, inner: beat, gap: -reach }
    }

    if path[beat] > path[beat - 1] + reach {
      return Tie { outer: beat, inner: beat - 1, gap: -reach }
    }

    if beat >= spokes and path[beat] <= path[beat - spokes] {
      return Tie { outer: beat - spokes, inner: beat, gap: 1 }
    }
  }

  none
}

// The rings that the picked beat can reach, from the rim inward.
pub fn Bend.open_rings(self) -> List<Int> {
  claim every ring: Int { result.has(ring) == (@to(ring) is not none) }

  List.filled_by(@start.layout.rings, ring => ring).filter(ring => @to(ring) is not none)
}

// The groove with the picked beat as near to `ring` as it can go.
pub fn Bend.toward(self, ring: Int) -> Groove {
  claim @to(result.path[@beat]) == result
  claim every other: Int {
    if @to(other) is not none
        and min(ring, @start.path[@beat]) <= other <= max(ring, @start.path[@beat]) {
      (result.path[@beat] - ring).abs() <= (other - ring).abs()
    }
  }

  home = @start.path[@beat]
  var tried = ring.clamp(0, @start.layout.hub())
  while tried != home {
    if @to(tried) is some(bent) { return bent }
    tried += if tried < home { 1 } else { -1 }
  }

  @start
}

// The beats, apart from the picked one, that aren't where they started.
pub fn Bend.gave_way(self, bent: Groove) -> List<Int> {
  List
    .filled_by(@start.beats(), beat => beat)
    .filter(beat => beat != @beat and bent.ring_at(beat) != @start.ring_at(beat))
}
