import icons { Icon }
import ./cursor
import ./edits
import ./game
import ./hinting
import ./judging
import ./playback
import ./saves
import ./steering { steer }
import ./strays { EditButton }

pub view Transport() {
  live is_new = game.groove.beats() == 0
  live is_ready = game.groove.is_finished() and not judging.is_judged

  <div class="transport">
    <button class.primary={@is_new} on.click={playback.toggle_listening()}>
      if playback.is_listening {
        <Icon name={icons.square}/>"Stop"
      } else {
        <Icon name={icons.ear}/>"Listen"
      }
    </button>
    <button class.primary={@is_ready} disabled={@is_new} on.click={playback.toggle_spinning()}>
      if playback.is_spinning {
        <Icon name={icons.square}/>"Stop"
      } else {
        <Icon name={icons.disc_3}/>"Spin"
      }
    </button>
    <button class.bending={cursor.is_bending} disabled={@is_new} on.click={edits.toggle_bending()}>
      if cursor.is_bending {
        <Icon name={icons.check}/>"Done"
      } else {
        <Icon name={icons.spline}/>"Bend"
      }
    </button>
  </div>
}

pub view Tools() {
  live is_blank = game.groove.beats() == 0

  <div class="tools">
    <EditButton class="ghost" disabled={@is_blank} on.use={edits.step_back()}>
      <Icon name={icons.step_back}/>"Back"
    </EditButton>
    <EditButton class="ghost" disabled={not edits.history.can_undo()} on.use={edits.undo_change()}>
      <Icon name={icons.undo_2}/>"Undo"
    </EditButton>
    <EditButton class="ghost" disabled={not edits.history.can_redo()} on.use={edits.redo_change()}>
      <Icon name={icons.redo_2}/>"Redo"
    </EditButton>
    <EditButton class="ghost" disabled={@is_blank} on.use={edits.clear()}>
      <Icon name={icons.eraser}/>"Clear"
    </EditButton>
    <EditButton class="ghost" disabled={judging.is_won} on.use={hinting.ask_for_hint()}>
      <Icon name={icons.lightbulb}/>"Hint"
    </EditButton>
  </div>
  if judging.can_restore_win {
    <EditButton class="restore small" on.use={edits.restore_win()}>
      <Icon name={icons.trophy}/>"Restore win"
    </EditButton>
  }
}

// The rings of a small disc are narrower than a fingertip, so a touch screen gets these too.
pub view Steering() {
  live can_steer = cursor.is_bending or not game.groove.is_finished()
  live can_cut = not cursor.is_bending and not game.groove.is_finished()

  <div class="steering">
    <EditButton class="steer" disabled={not @can_steer} on.use={steer(:outward)}>
      <Icon name={icons.maximize_2}/>"Outward"
    </EditButton>
    <EditButton class="steer" disabled={not @can_steer} on.use={steer(:inward)}>
      <Icon name={icons.minimize_2}/>"Inward"
    </EditButton>
    <EditButton class="steer" disabled={not @can_cut} on.use={steer(:forward)}>
      <Icon name={icons.redo}/>"Cut"
    </EditButton>
  </div>
}

pub view EarSwitch() {
  <label class="ear">
    <input
      type="checkbox"
      role="switch"
      checked={saves.progress.is_by_ear}
      on.change={saves.set_by_ear(checked)}
    />
    <span>"Play by ear"</span>
  </label>
}
