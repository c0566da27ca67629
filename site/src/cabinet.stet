// The cabinet of discs. Each shows the groove that the player has cut in it.
import icons { Icon }
import ./catalog { DiscId, Grade }
import ./game
import ./geometry
import ./groove { Groove }
import ./progress { Record }
import ./saves
import ./sheet { Sheet }
import ./shelves

pub view Cabinet(on.close) {
  <Sheet title="The cabinet" on.close={on.close()}>
    <p class="muted">
      "A star marks a disc that you solved without a hint. Fill a shelf, and it grows."
    </p>
    for grade in Grade.all {
      <section>
        <h3>
          {grade.title} <small>
            "{grade.laps} laps of {grade.spokes} beats, on {grade.rings} rings"
          </small>
        </h3>
        <ul>
          for id in shelves.shelf(saves.progress, grade) key id.number {
            <li><Sleeve id={id} on.choose={on.close()}/></li>
          }
        </ul>
      </section>
    }
  </Sheet>
}

view Sleeve(id: DiscId, on.choose) {
  live record = saves.record_of(id)
  live cut = Groove.along(
    id.grade.layout(),
    if @record.is_solved() { @record.winning } else { @record.draft },
  )

  <a
    href="?disc={id.key()}"
    class.solved={@record.is_solved()}
    aria-label="{id.label()}, {id.title()}, {standing(@record)}"
    aria-current={if id == game.puzzle.id { "page" }}
    on.click={on.choose()}
  >
    <svg viewBox="-450 -450 900 900" aria-hidden="true">
      <circle class="blank" r={geometry.disc_radius}/>
      <path d={geometry.outline(@cut)}/>
      <circle class="hub" r={geometry.hub_radius}/>
    </svg>
    if @record.has_star() { <span class="star"><Icon name={icons.star}/></span> }
    <span><b>{id.number}</b> " {id.title()}"</span>
  </a>
}

fn standing(record: Record) -> Str {
  if record.has_star() { return "solved without a hint" }
  if record.is_solved() { return "solved" }
  if record.draft.is_empty() { "uncut" } else { "begun" }
}
