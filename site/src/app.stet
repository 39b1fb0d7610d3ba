import router
import site
import worker
import widgets/tooltips
import ./art/animals { Pig }
import ./cases/docket { Brief, Docket }
import ./play/hearing { Hearing }

const config = site.Config { base: "./" }

live docket = Docket.from_id(router.query("case") else "1")

view Page() {
  <header class="masthead">
    <svg viewBox="-46 -44 92 80" aria-hidden="true"><Pig mood={:calm}/></svg>
    <b>"The Pig’s Day in Court"</b>
  </header>
  if @docket is some(docket) {
    <Sitting key={docket.id()} docket={docket}/>
  } else {
    <Recess>"The clerk can’t find that case. " <a href="?case=1">"Go to the first one."</a></Recess>
  }
  <tooltips.Tooltips/>
}

view Sitting(docket: Docket) {
  var brief: Brief? = if docket is :chapter(_) { docket.brief() } else { none }

  // A new case is made in a worker, or here if the browser can't start one.
  task prepare {
    if @brief is not none { return }
    wanted = docket
    made = await worker.run(() => wanted.brief())
    @brief = made else wanted.brief()
  }

  if @brief is some(brief) {
    <title>"{brief.title} · The Pig’s Day in Court"</title>
    <Hearing docket={docket} brief={brief}/>
  } else {
    <Recess>"Rounding up the witnesses…"</Recess>
  }
}

view Recess(children: view()) {
  <main class="recess">
    <svg viewBox="-46 -44 92 80" aria-hidden="true"><Pig mood={:worried}/></svg>
    <p role="status">children()</p>
  </main>
}
