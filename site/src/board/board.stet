// The garden, with the witnesses around it.
import ../art/animals { GoatShed, Sty }
import ../art/people { Person }
import ../play/trial { Trial }
import ../rules/plots { Plot, Shade }
import ../words/village { full_name }
import ./beds { Beds }
import ./layout { board_width, move_to, path_width, percent, post_center }
import ./plot_buttons { PlotButtons }
import ./scenery { GazeSign, Grounds }

pub view Board(edit trial: Trial, brush: Shade) {
  var pointed: Plot? = none

  evidence = @trial.case.evidence
  notes = @trial.notes
  garden = evidence.garden
  width = board_width(garden)

  <div class="board">
    <svg class="drawing" viewBox="{-path_width} {-path_width} {width} {width}" aria-hidden="true">
      <Grounds garden={garden}/>
      <Beds garden={garden} shading={notes.shading}/>
      <g transform={move_to(post_center(garden, garden.sty))}><Sty mood={:calm}/></g>
      <g transform={move_to(post_center(garden, garden.shed))}><GoatShed mood={:calm}/></g>
      for witness in evidence.witnesses() { <GazeSign garden={garden} witness={witness}/> }
    </svg>
    <PlotButtons trial={edit @trial} brush={brush} pointed={edit @pointed}/>
    for witness in evidence.witnesses() {
      at = post_center(garden, witness.post)
      <button
        class="witness"
        aria-label={full_name(witness)}
        style.left="{percent(garden, at.x + path_width)}%"
        style.top="{percent(garden, at.y + path_width)}%"
        style.width="{percent(garden, 90)}%"
      >
        <Person witness={witness} mark={notes.mark_on(witness)}/>
      </button>
    }
  </div>
}
