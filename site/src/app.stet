import router
import site
import worker
import widgets/tooltips
import ./art/animals { Pig }
import ./cases/docket { Brief, Docket }
import ./double_press { DoublePressGuard }
import ./masthead { Masthead }
import ./play/hearing { Hearing }
import ./play/saves

const config = site.Config { base: "./" }

live docket = Docket.from_id(router.query("case") else saves.archive.case_to_resume().id())

// The address always names the case, so that it can be shared, and a win doesn't move it on.
task name_the_case {
  run while router.query("case") is none

  if @docket is some(docket) { router.replace("?case={docket.id()}") }
}

view Page() {
  if @docket is some(docket) {
    <Sitting key={docket.id()} docket={docket}/>
  } else {
    <Recess>"The clerk can’t find that case. " <a href="?case=1">"Go to the first one."</a></Recess>
  }
  <tooltips.Tooltips/>
  <DoublePressGuard/>
}

view Sitting(docket: Docket) {
  var brief: Brief? = if docket is :chapter(_) { docket.brief() } else { none }

  // A new case is made in a worker, or here if the browser can't start one.
  task prepare {
    if @brief is not none { return }
    wanted = docket
    made = await worker.run(() => wanted.brief())
    @brief = made else wanted.brief()
  }

  if @brief is some(brief) {
    <title>"{docket.title()} · The Pig’s Day in Court"</title>
    <Hearing docket={docket} brief={brief}/>
  } else {
    <Recess>"Rounding up the witnesses…"</Recess>
  }
}

view Recess(children: view()) {
  <Masthead current={@docket}/>
  <main class="recess">
    <svg viewBox="-46 -44 92 80" aria-hidden="true"><Pig mood={:worried}/></svg>
    <p role="status">children()</p>
  </main>
}
