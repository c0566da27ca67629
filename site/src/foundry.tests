import codec
import sha256
import ./helpers/discs { pinned_discs }

test "any disc can be cast, and its studs lie on its rings and keep to its scale" (id: DiscId) {
  puzzle = cast(id)
  sites = id.grade.layout().sites()
  expect puzzle.disc.studs.all((site, note) => sites.has(site) and id.grade.scale().has(note))
}

test "the first discs of each grade have about as many snags as it asks for" {
  grade = each(Grade.all)
  for number in 1..=30 {
    snags = count_snags(cast(DiscId { grade, number }))
    expect snags >= 1 and (snags - grade.snags).abs() <= 2
  }
}

// A disc's key and title, its tune, and then its studs, with a row for each ring.
fn describe(id: DiscId) -> Text {
  puzzle = cast(id)
  layout = puzzle.disc.layout
  rows = List.filled_by(layout.rings, ring => {
    List
      .filled_by(
        layout.spokes,
        spoke => puzzle.disc.studs.get(Site { spoke, ring })?.letter else ".",
      )
      .join("")
  })

  tune = puzzle.tune.beats.map(beat => beat?.letter else "–").join("")
  "{id.key()}\n{id.title()}\n{tune}\n{rows.join("\n")}"
}

// People's links and saved grooves refer to these discs. If one of the next two tests fails, put
// back the change that did it, and leave the pins as they are.
test "the first and the last disc of each grade are as they've always been" {
  pinned = each(pinned_discs())
  expect describe(DiscId.parse(pinned.key) else panic("not a key"))
    == "{pinned.key}\n{pinned.title}\n{pinned.tune}\n{pinned.rows.join("\n")}"
}

test "the first 200 discs of each grade are as they've always been" {
  (grade, fingerprint) = each(
    (Grade.lullaby, "136ac0491593cfaf"),
    (Grade.reel, "f03d39c2c957f5ae"),
    (Grade.waltz, "d857fee9a7b32e02"),
    (Grade.carillon, "0bdb614a679c8866"),
  )
  discs = List.filled_by(200, i => describe(DiscId { grade, number: i + 1 }))
  expect codec.hex(sha256.sha256(discs.join("\n"))[..8]) == fingerprint
}
