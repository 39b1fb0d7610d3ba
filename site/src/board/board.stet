// The garden, with the witnesses around it.
import ../art/animals { GoatShed, Sty }
import ../play/attention { Attention }
import ../play/witness_button { WitnessButton }
import ../play/moods { goat_mood, pig_mood }
import ../play/trial { Trial }
import ../rules/plots { Shade, patch_of }
import ./beds { Beds }
import ./gaze_signs { GazeSigns }
import ./highlights { Highlight }
import ./hoofprints { Hoofprints }
import ./layout { board_width, move_to, path_width, percent, post_center }
import ./plot_buttons { PlotButtons }
import ./scenery { Grounds }

pub view Board(edit trial: Trial, edit attention: Attention, brush: Shade) {
  evidence = @trial.case.evidence
  notes = @trial.notes()
  garden = evidence.garden
  witnesses = evidence.witnesses()
  width = board_width(garden)

  <div id="board" class="board">
    <svg class="drawing" viewBox="{-path_width} {-path_width} {width} {width}" aria-hidden="true">
      <Grounds garden={garden}/>
      <Beds garden={garden} notebook={@trial.notebook}/>
      if @trial.is_over() {
        <Hoofprints garden={garden} patch={patch_of(notes.shading)}/>
      }
      if @attention.witness() is some(witness) { <Highlight plots={witness.sees} purpose={:seen}/> }
      <Highlight plots={@trial.disputed_plots()} purpose={:disputed}/>
      if @trial.hint is some(hint) { <Highlight plots={hint.plots()} purpose={:hinted}/> }
      <g transform={move_to(post_center(garden, garden.sty))}><Sty mood={pig_mood(@trial)}/></g>
      <g transform={move_to(post_center(garden, garden.shed))}>
        <GoatShed mood={goat_mood(@trial)}/>
      </g>
      <GazeSigns garden={garden} witnesses={witnesses}/>
    </svg>
    <PlotButtons trial={edit @trial} brush={brush} pointed={edit @attention.plot}/>
    for witness in witnesses {
      at = post_center(garden, witness.post)
      <div
        class="post"
        class.top-row={witness.post.row < 0}
        // A name tag hangs over the hat of whoever stands below.
        style.z-index={garden.size - witness.post.row}
        style.left="{percent(garden, at.x + path_width)}%"
        style.top="{percent(garden, at.y + path_width)}%"
        style.width="{percent(garden, 90)}%"
      >
        <WitnessButton witness={witness} trial={edit @trial} attention={edit @attention}/>
      </div>
    }
  </div>
}
