import site
import ./commands
import ./controls { EarSwitch, Steering, Tools, Transport }
import ./score { Score }
import ./status { Status }
import ./game
import ./masthead { Masthead }
import ./speaker { Speaker }
import ./synthesizer { Synthesizer }
import ./turntable { Turntable }

const config = site.Config { base: "./" }

with Speaker = Synthesizer {}

view Page() {
  <title>"{game.puzzle.id.title()} · Cut the Spiral Groove"</title>
  <div class="page dark" on.keydown={commands.press_key(event)}>
    <Masthead/>
    <main>
      <hgroup>
        <p>{game.puzzle.id.label()}</p>
        <h2>{game.puzzle.id.title()}</h2>
      </hgroup>
      <div class="stage"><Turntable/></div>
      <div class="panel">
        <Steering/>
        <Status/>
        <Transport/>
        <Tools/>
        <Score/>
        <EarSwitch/>
      </div>
    </main>
  </div>
}
