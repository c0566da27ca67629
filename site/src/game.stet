// The disc that's on the turntable, and the groove that's being cut in it.
import ./catalog { DiscId }
import ./foundry
import ./groove { Groove }

pub var puzzle = foundry.cast(DiscId { grade: :lullaby, number: 1 })
pub var groove = Groove(DiscId { grade: :lullaby, number: 1 }.grade.layout())

pub live layout = @puzzle.disc.layout
