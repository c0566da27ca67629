// The one thing that the player most needs to be told just now.
import ./catalog { Grade }
import ./cursor
import ./edits
import ./game
import ./judging
import ./playback
import ./remarks
import ./saves
import ./shelves
import ./strays { EditButton }
import ./wording

type Tone = plain | won | refused

data Advice { text: Text, tone: Tone = :plain }

live advice: Advice = if playback.is_spinning {
  Advice { text: wording.spin_text(game.layout, playback.first_beat) }
} else if remarks.refusal is some(refusal) {
  Advice { text: refusal.advice, tone: :refused }
} else if remarks.shown_hint is some(hint) {
  // Another tab can win the disc while a hint shows.
  Advice { text: wording.hint_text(game.puzzle, game.groove, hint), tone: @standing_advice.tone }
} else {
  @standing_advice
}

// What there is to say about the groove itself. A disc can show as won while this is about bending.
live standing_advice: Advice = if not remarks.is_verdict_fresh
    and cursor.picked_beat is some(beat) {
  Advice { text: wording.bend_text(game.puzzle, game.groove, beat, cursor.gave_way.size) }
} else if judging.is_judged {
  Advice {
    text: wording.verdict(game.puzzle, game.groove, judging.is_tune_hidden),
    tone: if judging.is_won { :won } else { :plain },
  }
} else {
  Advice { text: wording.guidance(game.puzzle, game.groove, judging.is_tune_hidden) }
}

pub view Status() {
  <div class="status-line">
    <p
      class="advice"
      class.won={@advice.tone == :won}
      class.refused={@advice.tone == :refused}
      role="status"
    >
      {@advice.text}
    </p>
    if remarks.shown_hint is some(:went_wrong(beat)) {
      <EditButton class="small" on.use={edits.rewind(beat)}>"Go back there"</EditButton>
    }
    if judging.is_won and not playback.is_spinning { <Onward/> }
  </div>
  <p class="aim sr-only" role="status">
    if cursor.aimed_ring is some(ring) {
      "Aiming at {wording.place_name(game.puzzle, game.groove.beats(), ring)}."
    }
  </p>
}

view Onward() {
  live grade = game.puzzle.id.grade

  <nav aria-label="More discs">
    <a
      class="button primary small"
      href="?disc={shelves.first_unsolved(saves.progress, @grade).key()}"
      on.click={strays.expect_after(event)}
    >
      "Next disc"
    </a>
    if Grade.all.get(Int(@grade) + 1) is some(harder) {
      <a
        class="button small"
        href="?disc={shelves.first_unsolved(saves.progress, harder).key()}"
        on.click={strays.expect_after(event)}
      >
        "Try a {harder.name}"
      </a>
    }
  </nav>
}
