// The one thing that the player most needs to be told just now.
import ./catalog { Grade }
import ./cursor
import ./edits
import ./game
import ./judging
import ./playback
import ./remarks
import ./saves
import ./shelves
import ./strays { EditButton }
import ./wording

live advice: Text = if playback.is_spinning {
  wording.spin_text(game.layout, playback.first_beat)
} else if remarks.refusal is some(refusal) {
  refusal.advice
} else if remarks.shown_hint is some(hint) {
  wording.hint_text(game.puzzle, game.groove, hint)
} else if not remarks.is_verdict_fresh and cursor.picked_beat is some(beat) {
  wording.bend_text(game.puzzle, game.groove, beat, cursor.gave_way.size)
} else if judging.is_judged {
  wording.verdict(game.puzzle, game.groove, judging.is_tune_hidden)
} else {
  wording.guidance(game.puzzle, game.groove, judging.is_tune_hidden)
}

// A disc can show as won while the advice is about bending it.
live tells_of_win = judging.is_won
  and not playback.is_spinning
  and remarks.refusal is none
  and (remarks.is_verdict_fresh or not cursor.is_bending)

pub view Status() {
  <div class="status-line">
    <p
      class="advice"
      class.won={@tells_of_win}
      class.refused={remarks.refusal is not none and not playback.is_spinning}
      role="status"
    >
      {@advice}
    </p>
    if remarks.shown_hint is some(:went_wrong(beat)) {
      <EditButton class="small" on.use={edits.rewind(beat)}>"Go back there"</EditButton>
    }
    if judging.is_won and not playback.is_spinning { <Onward/> }
  </div>
  <p class="aim sr-only" role="status">
    if cursor.aimed_ring is some(ring) {
      "Aiming at {wording.place_name(game.puzzle, game.groove.beats(), ring)}."
    }
  </p>
}

view Onward() {
  live grade = game.puzzle.id.grade

  <nav aria-label="More discs">
    <a
      class="button primary small"
      href="?disc={shelves.first_unsolved(saves.progress, @grade).key()}"
      on.click={strays.expect_after(event)}
    >
      "Next disc"
    </a>
    if Grade.all.get(Int(@grade) + 1) is some(harder) {
      <a
        class="button small"
        href="?disc={shelves.first_unsolved(saves.progress, harder).key()}"
        on.click={strays.expect_after(event)}
      >
        "Try a {harder.name}"
      </a>
    }
  </nav>
}
