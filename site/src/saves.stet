// The player's progress, kept in the browser.
import storage
import ./catalog { DiscId }
import ./progress { Event, Progress, Record }
import ./puzzle { Puzzle }

live slot = storage.slot("spiral-groove", Progress())

pub live saved: Progress = @slot.value

pub fn record_of(id: DiscId) -> Record { @saved.record(id.key()) }

pub fn note(puzzle: Puzzle, event: Event) { @slot.change(it => it.note(puzzle, event)) }

pub fn remember_disc(id: DiscId) { @slot.change(it => it.last_disc = id.key()) }

pub fn set_by_ear(is_by_ear: Bool) { @slot.change(it => it.is_by_ear = is_by_ear) }
