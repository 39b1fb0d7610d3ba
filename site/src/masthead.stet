// The bar along the top, and the dialogs that it opens. Each case draws the bar, so that its
// shortcuts still work while the focus is there.
import icons { Icon }
import ./art/animals { Pig }
import ./cases/docket { Docket }
import ./dialogs/case_list { CaseList }
import ./dialogs/help { Help }

var shows_cases = false
var shows_help = false

pub view Masthead() {
  <header class="masthead">
    <svg viewBox="-46 -44 92 80" aria-hidden="true"><Pig mood={:calm}/></svg>
    <b>"The Pig’s Day in Court"</b>
    <button class="ghost" on.click={@shows_cases = true}>
      <Icon name={icons.book_open}/>"Cases"
    </button>
    <button class="ghost" aria-label="How to play" on.click={@shows_help = true}>
      <Icon name={icons.circle_question_mark}/>
      <span class="wide-only">"How to play"</span>
    </button>
  </header>
}

// The page draws these once, so that they keep their scrolling and focus whatever goes on behind.
pub view Dialogs(current: Docket?) {
  if @shows_cases {
    <CaseList current={current} on.close={@shows_cases = false}/>
  }
  if @shows_help { <Help on.close={@shows_help = false}/> }
}
