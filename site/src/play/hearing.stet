// The screen on which one case is played.
import ../board/board { Board }
import ../rules/case { Case }
import ../rules/plots { Shade }
import ./toolbar { Toolbar }
import ./trial { Trial }

pub view Hearing(case: Case, title: Str, charge: Str) {
  var trial = Trial(case)
  var brush = Shade.trampled

  <main class="hearing">
    <hgroup>
      <h1>{title}</h1>
      <p>{charge}</p>
    </hgroup>
    <div class="exhibit">
      <Board trial={edit @trial} brush={@brush}/>
      <Toolbar trial={edit @trial} brush={edit @brush}/>
    </div>
  </main>
}
