// Finds out whether a groove can still be finished so that it plays the tune.
//
// Every rule says that some beat has to lie at least so far in, given where another lies. So the
// solver starts with each beat as far out as it could be, and pushes beats inward only when a rule
// forces it to. If that settles, it has the outermost winning groove, and if a beat is pushed past
// the hub, there isn't one. Nothing is ever guessed, so nothing has to be taken back.
import ./disc { Disc, Tune }
import ./groove { Groove, Layout, reach, rim }

// A way to finish `start` so that it wins, or none if it's a dead end.
pub fn finish(disc: Disc, tune: Tune, start: Groove) -> Groove? {
  claim if result is some(found) { is_way_on(disc, tune, start, found) }
  claim every other: Groove {
    if is_way_on(disc, tune, start, other) { result is not none }
  }

  claim terminates

  rings = try outermost_rings(disc, tune, start)
  found = Groove.along(disc.layout, rings)
  if not is_way_on(disc, tune, start, found) { panic("the solver settled on a losing groove") }
  found
}

// Whether `groove` begins as `start` does, and wins.
fn is_way_on(disc: Disc, tune: Tune, start: Groove, groove: Groove) -> Bool {
  start.beats() <= groove.beats()
    and groove.path[..start.beats()] == start.path
    and disc.is_won_by(groove, tune)
}

// The ring of each beat of the outermost way on, with the hub for every beat after its end.
fn outermost_rings(disc: Disc, tune: Tune, start: Groove) -> List<Int>? {
  claim every other: Groove {
    if is_way_on(disc, tune, start, other) { result is not none }
  }

  // Each lap uses up a ring, so by this many beats any groove has come to the hub.
  longest = disc.layout.spokes * disc.layout.rings + 1
  var rings = List.filled(max(longest, tune.beats.size), 0)
  var is_settled = false
  while not is_settled {
    // No beat is ever pushed further in than a winning groove has it.
    invariant every other: Groove {
      if is_way_on(disc, tune, start, other) { lies_outside(rings, other) }
    }

    // Every pass but the last pushes some beat inward, and none goes past the hub.
    invariant every ring in rings { ring <= disc.layout.rings }
    decreases rings.sum(ring => disc.layout.rings - ring) + if is_settled { 0 } else { 1 }

    spec room = rings.sum(ring => disc.layout.rings - ring)
    is_settled = true
    for beat in 0..rings.size {
      invariant every other: Groove {
        if is_way_on(disc, tune, start, other) { lies_outside(rings, other) }
      }

      invariant every ring in rings { ring <= disc.layout.rings }
      invariant rings.sum(ring => disc.layout.rings - ring) <= room - if is_settled { 0 } else { 1 }

      ring = try first_fit(disc, tune, start, beat, forced_ring(disc.layout, rings, beat))
      if ring > rings[beat] { is_settled = false }
      rings[beat] = ring
    }
  }

  rings
}

spec fn lies_outside(rings: [Int], groove: Groove) -> Bool {
  every beat, ring in rings { ring <= groove.ring_at(beat) }
}

// How far in a beat has to be, given how far in its neighbors and the lap before it are.
fn forced_ring(layout: Layout, rings: [Int], beat: Size) -> Int {
  require beat < rings.size
  claim every other: Groove {
    if other.layout == layout and other.is_finished() and lies_outside(rings, other) {
      result <= other.ring_at(beat)
    }
  }

  var ring = rings[beat]
  if beat > 0 {
    before = rings[beat - 1]
    ring = max(ring, if before == layout.hub() { before } else { before - reach })
  }

  if beat + 1 < rings.size { ring = max(ring, rings[beat + 1] - reach) }
  if beat >= layout.spokes {
    ring = max(ring, min(rings[beat - layout.spokes] + 1, layout.hub()))
  }

  ring
}

// The first ring, going inward from `from`, that a way on could take at `beat`.
fn first_fit(disc: Disc, tune: Tune, start: Groove, beat: Size, from: Int) -> Int? {
  claim every ring in from..=disc.layout.hub() {
    if fits(disc, tune, start, beat, ring) { result is some(first) and first <= ring }
  }

  for ring in from..=disc.layout.hub() {
    if fits(disc, tune, start, beat, ring) { return ring }
  }

  none
}

fn fits(disc: Disc, tune: Tune, start: Groove, beat: Size, ring: Int) -> Bool {
  claim every other: Groove {
    if is_way_on(disc, tune, start, other) and other.ring_at(beat) == ring { result }
  }

  if beat < start.beats() and ring != start.path[beat] { return false }
  if beat == 0 and ring > rim + reach { return false }
  disc.note_at(beat, ring) == tune.note_on(beat)
}
