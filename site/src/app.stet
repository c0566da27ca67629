import site
import ./controls { Tools, Transport }
import ./score { Score }
import ./status { Status }
import ./game
import ./speaker { Speaker }
import ./synthesizer { Synthesizer }
import ./turntable { Turntable }

const config = site.Config { base: "./" }

with Speaker = Synthesizer {}

view Page() {
  <div class="page dark">
    <header class="masthead"><h1>"Cut the Spiral Groove"</h1></header>
    <main>
      <hgroup>
        <p>{game.puzzle.id.label()}</p>
        <h2>{game.puzzle.id.title()}</h2>
      </hgroup>
      <div class="stage"><Turntable/></div>
      <div class="panel">
        <Status/>
        <Transport/>
        <Tools/>
        <Score/>
      </div>
    </main>
  </div>
}
