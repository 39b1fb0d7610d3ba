import router
import site
import worker
import widgets/shortcuts
import widgets/tooltips
import ./art/animals { Pig }
import ./cases/docket { Brief, Docket }
import ./court/motions { consult_clerk }
import ./double_press { DoublePressGuard }
import ./masthead { Dialogs, Masthead }
import ./play/commands { commands }
import ./play/hearing { Hearing }
import ./play/saves
import ./play/trial { Trial }
import ./rules/plots { Shade }

const config = site.Config { base: "./" }

live docket = Docket.from_id(router.query("case") else saves.archive.case_to_resume().id())

// The address always names the case, so that it can be shared, and a win doesn't move it on.
task name_the_case {
  run while router.query("case") is none

  if @docket is some(docket) { router.replace("?case={docket.id()}") }
}

view Page() {
  if @docket is some(docket) {
    <CaseScreen key={docket.id()} docket={docket}/>
  } else {
    <Masthead/>
    <Recess>"The clerk can’t find that case. " <a href="?case=1">"Go to the first one."</a></Recess>
  }
  <Dialogs current={@docket}/>
  <tooltips.Tooltips/>
  <DoublePressGuard/>
}

// A case that's ready to play.
data Session { brief: Brief, trial: Trial, brush: Shade = :trampled }

fn Session.new(docket: Docket, take brief: Brief) -> Session {
  Session { trial: saves.saved_trial(docket, brief), brief }
}

// The bar is drawn here, and not by each screen, so that it keeps the focus when the case is ready.
view CaseScreen(docket: Docket) {
  var session: Session? = if docket is :chapter(_) { Session(docket, docket.brief()) } else { none }
  var listener = shortcuts.Listener()

  // A new case is made in a worker, or here if the browser can't start one.
  task prepare {
    if @session is not none { return }
    wanted = docket
    made = await worker.run(() => wanted.brief())
    @session = Session(wanted, made else wanted.brief())
  }

  fn press_key(event: KeyEvent) {
    edit ready = @session else return
    action = @listener.press(event, commands) else return
    if event.repeat and action is not :undo | :redo { return }
    match action {
      :swap_brush => ready.brush = ready.brush.opposite()
      :hint => consult_clerk(edit ready.trial)
      :undo => ready.trial.undo()
      :redo => ready.trial.redo()
    }
  }

  <div on.keydown={press_key(event)}>
    <Masthead/>
    if @session is some(session) {
      <title>"{docket.title()} · The Pig’s Day in Court"</title>
      <Hearing
        docket={docket}
        brief={session.brief}
        trial={edit session.trial}
        brush={edit session.brush}
      />
    } else {
      <Recess>"Rounding up the witnesses…"</Recess>
    }
  </div>
}

view Recess(children: view()) {
  <main class="recess">
    <svg viewBox="-46 -44 92 80" aria-hidden="true"><Pig mood={:worried}/></svg>
    <p role="status">children()</p>
  </main>
}
