// The one thing that the player most needs to be told just now.
import ./game
import ./wording

live advice: Text = if game.refusal is some(refusal) {
  refusal.advice
} else {
  wording.guidance(game.puzzle, game.groove)
}

pub view Status() {
  <p class="advice" class.refused={game.refusal is not none} role="status">{@advice}</p>
}
