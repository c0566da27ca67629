import icons { Icon }
import ./game

pub view Tools() {
  live is_blank = game.groove.beats() == 0

  <div class="tools">
    <button class="ghost" disabled={@is_blank} on.click={game.step_back()}>
      <Icon name={icons.step_back}/>"Back"
    </button>
    <button class="ghost" disabled={not game.history.can_undo()} on.click={game.undo_change()}>
      <Icon name={icons.undo_2}/>"Undo"
    </button>
    <button class="ghost" disabled={not game.history.can_redo()} on.click={game.redo_change()}>
      <Icon name={icons.redo_2}/>"Redo"
    </button>
    <button class="ghost" disabled={@is_blank} on.click={game.clear()}>
      <Icon name={icons.eraser}/>"Clear"
    </button>
  </div>
}
