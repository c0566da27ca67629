// The keys and buttons that steer the cutter, or the picked beat while bending.
import ./bend { Bend }
import ./cursor
import ./edits
import ./game
import ./remarks

pub type Move = outward | inward | forward | backward | to_ring(Int)

pub fn steer(move: Move) {
  match cursor.bending {
    some(bend) => steer_picked_beat(move, bend)
    none => steer_cutter(move)
  }
}

fn steer_cutter(move: Move) {
  match move {
    :outward => aim_near(cursor.course - 1)
    :inward => aim_near(cursor.course + 1)
    :forward => {
      cut_at(cursor.course)
      cursor.aim_at(game.groove.head())
    }
    :backward => edits.step_back()
    :to_ring(ring) => cut_at(ring)
  }
}

fn aim_near(ring: Int) {
  if game.groove.is_finished() { return }
  open_ring = game.groove.nearest_open(ring)
  cursor.aim_at(open_ring)
  game.sound_site(game.groove.beats(), open_ring)
}

fn cut_at(ring: Int) { edits.change(groove => _ = groove.cut(ring)) }

fn steer_picked_beat(move: Move, bend: Bend) {
  match move {
    :outward => bend_to(game.groove.path[bend.beat] - 1, bend)
    :inward => bend_to(game.groove.path[bend.beat] + 1, bend)
    :forward => edits.pick(bend.beat + 1)
    :backward => edits.pick(bend.beat - 1)
    :to_ring(ring) => bend_to(ring, bend)
  }
}

fn bend_to(ring: Int, bend: Bend) {
  match bend.to(ring) {
    some(bent) => edits.change(groove => groove = bent)
    none => remarks.refuse(:no_room)
  }
}
