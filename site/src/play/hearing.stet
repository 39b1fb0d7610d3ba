// The screen on which one case is played.
import ../board/board { Board }
import ../court/bench { Bench, Outcry }
import ../court/cross_examination { CrossExamination }
import ../court/motions { Motions }
import ../court/roll { Roll }
import ../court/stand { Stand }
import ../cases/docket { Brief, Docket }
import ../rules/plots { Shade }
import ./attention { Attention }
import ./saves
import ./toolbar { Toolbar }
import ./trial { Trial }

pub view Hearing(docket: Docket, brief: Brief, edit trial: Trial, edit brush: Shade) {
  var attention = Attention {}
  var is_newcomer = saves.archive.files.all(it => it.win is none)
  live autosave =
    saves.autosave(docket, brief, @trial.progress(), on.outside_work: @trial.catch_up(value))

  <main class="hearing">
    <hgroup>
      <h1>{docket.title()}</h1>
      <p>{brief.charge}</p>
      if @is_newcomer { <Primer/> }
    </hgroup>
    <div class="exhibit">
      <Outcry trial={@trial}/>
      <Board trial={edit @trial} attention={edit @attention} brush={@brush}/>
      <Toolbar trial={edit @trial} brush={edit @brush}/>
    </div>
    <div class="proceedings">
      <Motions trial={edit @trial} next={docket.next()}/>
      if not @trial.is_over() {
        <CrossExamination called={@attention.called} trial={edit @trial}/>
      }
      <Bench trial={edit @trial} lesson={brief.lesson} epilogue={brief.epilogue}/>
      <Stand witness={@attention.called} trial={edit @trial}/>
      <Roll trial={edit @trial} attention={edit @attention}/>
    </div>
  </main>
}

view Primer() {
  <p class="primer">
    "Each witness counts the trampled plots in their view, but "
    <b>"one in every household is off by exactly one."</b>
    " Shade the single patch of damage. It reaches either the pig’s sty or the goat’s shed, and that’s the verdict."
  </p>
}
