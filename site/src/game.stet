// The disc that's on the turntable, and the groove that's cut in it. edits.stet has the ways to
// change that groove.
import router
import ./catalog { DiscId }
import ./foundry
import ./groove { Groove }
import ./saves
import ./speaker { Cue, Speaker }

pub var puzzle = foundry.cast(wanted_disc())
pub var groove = saved_groove(wanted_disc())

pub live layout = @puzzle.disc.layout
pub live played = @puzzle.disc.play(@groove)
pub live wrong_beats = @puzzle.wrong_beats(@groove)

// The address says which disc to play. Without one, it's the disc that was played last.
pub fn wanted_disc() -> DiscId {
  DiscId.parse(router.query("disc") else saves.progress.last_disc)
    else DiscId { grade: :lullaby, number: 1 }
}

pub fn saved_groove(id: DiscId) -> Groove {
  Groove.along(id.grade.layout(), saves.record_of(id).draft)
}

pub fn put_on(id: DiscId) {
  @puzzle = foundry.cast(id)
  load_groove()
}

pub fn load_groove() { @groove = saved_groove(@puzzle.id) }

pub fn save_groove(take groove: Groove) {
  @groove = groove
  saves.save_event(@puzzle, :drew(@groove))
}

pub fn sound_site(beat: Int, ring: Int) {
  Speaker.play([
    Cue {
      sound: if @puzzle.disc.note_at(beat, ring) is some(note) { :chime(note) } else { :scratch },
    },
  ])
}
