// The screen on which one case is played.
import ../board/board { Board }
import ../court/bench { Bench }
import ../court/motions { Motions }
import ../court/roll { Roll }
import ../court/stand { Stand }
import ../rules/case { Case }
import ../rules/plots { Shade }
import ./attention { Attention }
import ./toolbar { Toolbar }
import ./trial { Trial }

pub view Hearing(case: Case, title: Str, charge: Str, lesson: Str, epilogue: Str) {
  var trial = Trial(case)
  var attention = Attention {}
  var brush = Shade.trampled

  <main class="hearing">
    <hgroup>
      <h1>{title}</h1>
      <p>{charge}</p>
    </hgroup>
    <div class="exhibit">
      <Board trial={edit @trial} attention={edit @attention} brush={@brush}/>
      <Toolbar trial={edit @trial} brush={edit @brush}/>
    </div>
    <div class="proceedings">
      <Motions trial={edit @trial}/>
      <Bench trial={edit @trial} lesson={lesson} epilogue={epilogue}/>
      <Stand witness={@attention.called} trial={edit @trial}/>
      <Roll trial={edit @trial} attention={edit @attention}/>
    </div>
  </main>
}
