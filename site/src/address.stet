// Keeps the page's address and the disc on the turntable in step.
import router
import ./edits
import ./game
import ./judging
import ./saves

task follow_address {
  restart on router.url

  id = game.wanted_disc()
  if id != game.puzzle.id {
    game.put_on(id)
    edits.start_afresh()
    judging.forget_last_spin()
  }

  saves.remember_disc(id)
  if router.query("disc") != id.key() { router.replace("?disc={id.key()}") }
}
