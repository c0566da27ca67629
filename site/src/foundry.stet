// Casts a disc for a tune. It lays a groove that plays the tune, then some false trails that play
// it for a while, and then scatters decoys over what's left.
import random { Rng }
import ./catalog { DiscId, Grade }
import ./composer { compose }
import ./disc { Disc, Note, Tune }
import ./groove { Groove, Layout, Site, reach }
import ./puzzle { Puzzle }
import ./solver

// Each disc is the best of this many.
const castings = 16

// A false trail stops at a spoke that already has this many sites that sound as it would.
const most_alike = 2

// The sites that have been settled so far, each with its stud, or none if it has to stay bare.
type Mold = Map<Site, Note?>

pub fn cast(id: DiscId) -> Puzzle {
  claim result.id == id

  var rng = id.random()
  tune = compose(id.grade, edit rng)
  var puzzles = List<Puzzle>()
  while puzzles.size < castings {
    invariant every puzzle in puzzles { puzzle.id == id }

    if try_casting(id, tune, edit rng) is some(puzzle) { puzzles.push(puzzle) }
  }

  puzzles.min_by(puzzle => (count_snags(puzzle) - id.grade.snags).abs())
    else panic("nothing was cast")
}

fn try_casting(id: DiscId, tune: Tune, edit rng: Rng) -> Puzzle? {
  claim if result is some(puzzle) { puzzle.id == id }

  layout = id.grade.layout()
  answer = lay_answer(layout, tune.beats.size, edit rng)
  var mold = Mold()
  for beat, ring in answer.path { mold[layout.site(beat, ring)] = tune.note_on(beat) }
  var forks = List.filled_by(tune.beats.size, beat => beat)
  rng.shuffle(edit forks)
  lay_snags(edit mold, answer, tune, forks, id.grade.snags)
  for fork in forks[..forks.size / 4] { lay_false_trail(edit mold, answer, tune, fork, edit rng) }

  var disc = Disc { layout, studs: Map() }
  for site, sound in mold {
    if sound is some(note) { disc.studs[site] = note }
  }

  scatter_decoys(edit disc, mold, id.grade, 2 * tune.note_count() + 3, edit rng)
  Puzzle.if_fair(id, disc, tune, answer)
}

// A groove that strays to either side of an even spiral, and runs to the hub once the tune is over.
fn lay_answer(layout: Layout, beats: Int, edit rng: Rng) -> Groove {
  var groove = Groove(layout), stray = 0
  for beat in 0..beats {
    stray = (stray + rng.between(-1, 1)).clamp(-2, 1)
    on_even_spiral = (beat * layout.rings + beats / 2) / beats
    laps_to_come = (beats - 1 - beat) / layout.spokes
    ring = min(on_even_spiral + stray, layout.rings - 1 - laps_to_come)
    groove.cut(groove.nearest_open(ring))
  }

  while not groove.is_finished() { groove.cut(groove.innermost()) }
  groove
}

// Puts the right sound outside the answer, too far out to rejoin it, at up to `wanted` of `beats`.
fn lay_snags(edit mold: Mold, answer: Groove, tune: Tune, beats: [Int], wanted: Int) {
  var laid = 0
  for beat in beats {
    ring = answer.first_beats(beat).outermost()
    site = answer.layout.site(beat, ring)
    if laid < wanted and ring + reach < answer.ring_at(beat + 1) and not mold.has(site) {
      mold[site] = tune.note_on(beat)
      laid += 1
    }
  }
}

// Branches off the answer at the beat `fork`, and plays the tune on other rings for a few beats.
fn lay_false_trail(edit mold: Mold, answer: Groove, tune: Tune, fork: Int, edit rng: Rng) {
  var trail = answer.first_beats(fork)
  for beat in fork..min(fork + rng.between(1, 3), tune.beats.size) {
    open = trail.open_rings().filter(ring => {
      ring < answer.layout.hub() and not mold.has(answer.layout.site(beat, ring))
    })

    ring = rng.choice(open) else return
    site = answer.layout.site(beat, ring)
    sound = tune.note_on(beat)
    if mold.count((other, alike) => other.spoke == site.spoke and alike == sound) >= most_alike {
      return
    }

    trail.cut(ring)
    mold[site] = sound
  }
}

// Adds studs at sites that the mold has left free, until there are `wanted` or it runs out of room.
// Each goes where studs are thinnest, and has the note that its spoke has least of.
fn scatter_decoys(edit disc: Disc, mold: Mold, grade: Grade, wanted: Int, edit rng: Rng) {
  var scale = grade.scale()
  var free = disc.layout.sites().filter(site => not mold.has(site))
  rng.shuffle(edit free)
  while disc.studs.size < wanted {
    site = free.min_by(site => crowding(disc, site)) else return
    free.retain(other => other != site)
    rng.shuffle(edit scale)
    disc.studs[site] = scale.min_by(note => copies_on_spoke(disc, site.spoke, note))
      else panic("a scale has no notes")
  }
}

fn crowding(disc: Disc, site: Site) -> Int {
  var total = 0
  for ring in 0..disc.layout.rings {
    if disc.note_at(site.spoke, ring) is none { continue }
    total += if (ring - site.ring).abs() == 1 { 3 } else { 1 }
  }

  total
}

fn copies_on_spoke(disc: Disc, spoke: Int, note: Note) -> Int {
  disc.studs.count((site, other) => site.spoke == spoke and other == note)
}

// On how many beats a player goes wrong by taking the outermost ring that sounds right. Without
// any, a disc takes no thought.
fn count_snags(puzzle: Puzzle) -> Int {
  layout = puzzle.disc.layout
  best =
    solver.finish(puzzle.disc, puzzle.tune, Groove(layout)) else panic("a puzzle has no answer")
  var groove = Groove(layout), snags = 0
  for beat, ring in best.path[..puzzle.tune.beats.size] {
    is_tempted = any outer in groove.outermost()..ring {
      puzzle.disc.note_at(beat, outer) == puzzle.tune.note_on(beat)
    }

    if is_tempted { snags += 1 }
    groove.cut(ring)
  }

  snags
}
