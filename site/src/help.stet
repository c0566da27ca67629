import widgets/shortcuts
import ./commands { commands }
import ./sheet { Sheet }

pub view Help(on.close) {
  <Sheet title="How to play" on.close={on.close()}>
    <div class="halves">
      <div>
        <ol>
          <li>
            <b>"Listen."</b> " The notes round the edge show what the tune needs on each spoke."
          </li>
          <li>
            <b>"Cut."</b>
            " Drag the diamond clockwise, or tap a marked spot on the next spoke. Every stud that you"
            " touch sounds, so for a rest, slip through a gap."
          </li>
          <li>
            <b>"Spin."</b> " Reach the hub with exactly the tune’s notes and beats, and you win."
          </li>
        </ol>
        <h3>"The catch"</h3>
        <p>
          "The cutter moves at most two rings a beat, and each lap has to stay inside the last. So"
          " the right note can be the wrong stud: it may leave the next one out of reach, or take"
          " the room that a later lap needs."
        </p>
        <p>
          "To change your mind, drag backward, or tap the groove on the spoke that you’d like to go on from."
        </p>
        <p>
          "Tap any stud to hear it. Unless you’re bending, a tap also changes the groove in three"
          " places: on the next spoke or the hub it cuts, on the last beat’s spoke it moves that"
          " beat, and on the groove it goes back. While the disc shows as won, a tap changes nothing."
        </p>
        <p>"For a harder game, play by ear, which hides the tune’s notes."</p>
        <h3>"Bending"</h3>
        <p>
          "To move one beat and keep all that follows, press Bend, or press that beat in the score."
          " Then drag it along its spoke, tap a marked ring, or use Up and Down. To pick another"
          " beat, press the groove there, or use Left and Right."
        </p>
        <p>
          "The other beats give way as little as they can, and go back if you move it back. Bending"
          " never costs the star. Press Done to cut again."
        </p>
        <p>
          "While a beat is picked, Spin starts at that beat’s lap, so you hear your change sooner."
          " It still judges the whole groove. To spin from the rim, press Done first. A new win has"
          " to be played right through, so a groove that wins always spins from the rim, unless"
          " it’s already this disc’s saved win."
        </p>
        <p>
          "On a phone, the row of buttons under the disc is the spoke you’re working on. Press one to bend or cut there."
        </p>
      </div>
      <div>
        <h3>"Keys"</h3>
        <shortcuts.Sheet commands={commands}/>
      </div>
    </div>
  </Sheet>
}
