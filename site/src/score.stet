// The tune written out a lap at a time, with the groove's own tune under it.
import icons { Icon }
import ./bend { pickable_beats }
import ./cursor
import ./disc { Note }
import ./edits
import ./game
import ./judging
import ./playback
import ./wording { beat_name, sound_name }

pub view Score() {
  // A stud that's touched after the tune is over may need a lap of its own.
  live last_stray = game.played.beats.find_last_where(sound => sound is not none) else 0

  // So may a silent beat, since a bend can pick it or move it.
  live bendable = if cursor.is_bending { pickable_beats(game.groove) } else { 0 }
  live beats = max(game.puzzle.tune.beats.size, max(@last_stray + 1, @bendable))
  live laps = @beats.ceil_div(game.layout.spokes)

  <section class="score" aria-label="The score">
    for lap in 0..@laps {
      <div class="lap">
        <div class="legend">
          <button
            class="plain"
            aria-label="Listen to lap {lap + 1}"
            on.click={playback.listen_to_lap(lap)}
          >
            {lap + 1}<Icon name={icons.play}/>
          </button>
          <span aria-hidden="true">"Tune"</span>
          <span aria-hidden="true">"Yours"</span>
        </div>
        for spoke in 0..game.layout.spokes { <Beat beat={lap * game.layout.spokes + spoke}/> }
      </div>
    }
  </section>
}

view Beat(beat: Int) {
  live wanted = game.puzzle.tune.note_on(beat)
  live played = game.played.note_on(beat)
  live is_cut = beat < game.groove.beats()
  live was_reached = playback.first_beat <= beat and F64(beat) <= playback.position
  live was_heard = judging.is_judged or (playback.is_spinning and @was_reached)
  live is_wrong = game.wrong_beats.has(beat) and (@was_heard or not judging.is_tune_hidden)
  live theirs = sound_name(@wanted, is_hidden: judging.is_tune_hidden)
  live yours = if @is_cut { sound_name(@played) } else { "not cut" }
  live gave_way = cursor.gave_way.has(beat)

  <button
    class="beat plain"
    class.downbeat={beat % game.puzzle.id.grade.bar == 0}
    class.next={beat == game.groove.beats() and not game.groove.is_finished()}
    class.sounding={beat == playback.sounding_beat}
    class.wrong={@is_wrong}
    class.picked={beat == cursor.picked_beat}
    class.gave-way={@gave_way}
    aria-label="{beat_name(game.layout, beat)}: tune {@theirs}, yours {@yours}"
    aria-description={
      if beat == cursor.picked_beat { "picked" } else if @gave_way { "gave way" } else { none }
    }
    disabled={beat >= pickable_beats(game.groove)}
    on.click={edits.pick(beat)}
  >
    <span class="wanted"><Chip sound={@wanted} is_hidden={judging.is_tune_hidden}/></span>
    <span class="played">
      if @is_cut { <Chip sound={@played}/> }
    </span>
  </button>
}

view Chip(sound: Note?, is_hidden: Bool = false) {
  match sound {
    none => <span class="rest">"–"</span>
    some(_) if is_hidden => <span class="chip note-hidden">"?"</span>
    some(note) => <span class="chip note-{note.name}">{note.letter}</span>
  }
}
