// The list from which a case is chosen.
import locale
import ../cases/casebook { chapters }
import ../cases/court { Court }
import ../cases/docket { CaseNumber, Docket, court_on, max_case_number }
import ../play/saves
import ../play/tally { Series, Wins, tally_of }
import ../words/rulings { verdict_name }
import ./frame { Frame }

pub view CaseList(current: Docket?, on.close) {
  var today = locale.local_date(Clock.now())
  var fresh: CaseNumber = 1 + Random.below(max_case_number)
  live adjourned = saves.archive.adjourned()
  live closed = saves.archive.chapters_won()
  live wins = saves.wins()

  <Frame title="The Casebook" on.close={on.close()}>
    <p class="muted closed">
      "{@closed} of {chapters.size} cases closed. A ★ is for one closed without a hint."
    </p>
    <ul class="cases">
      for at, chapter in chapters key at {
        <Entry
          docket={:chapter(at + 1)}
          title={chapter.title}
          detail="No. {at + 1}"
          current={current}
          on.choose={on.close()}
        />
      }
    </ul>
    <h3>"Fresh cases"</h3>
    <ul class="cases">
      if @today is some(date) {
        <Entry
          docket={:daily(date)}
          title="Today’s case"
          detail={court_on(date).summary}
          tally={tally_line(@wins, :daily)}
          current={current}
          on.choose={on.close()}
        />
      }
      for court in Court.all {
        <Entry
          docket={:sitting(court, @fresh)}
          title={court.title}
          detail={court.summary}
          tally={tally_line(@wins, :court(court))}
          current={current}
          on.choose={on.close()}
        />
      }
    </ul>
    if not @adjourned.is_empty() {
      <h3>"Adjourned"</h3>
      <ul class="cases adjourned">
        for docket in @adjourned key docket.id() {
          <Entry
            docket={docket}
            title={docket.title()}
            detail=""
            current={current}
            on.choose={on.close()}
          />
        }
      </ul>
    }
  </Frame>
}

fn tally_line(wins: Wins, series: Series) -> Text? {
  tally = tally_of(wins, series)
  if tally.closed == 0 { return none }
  label = if series == :daily { "Daily cases: " } else { "" }
  stars = if tally.starred > 0 { ", {tally.starred} with a ★" } else { "" }
  "{label}{tally.closed} closed{stars}"
}

view Entry(
  docket: Docket,
  title: Str,
  detail: Str,
  tally: Text? = none,
  current: Docket?,
  on.choose,
) {
  <li>
    <a
      href="?case={docket.id()}"
      aria-current={if current == docket { "page" }}
      on.click={on.choose()}
    >
      <b>{title}</b>
      <small>{detail}</small>
      if saves.archive.win(docket) is some(win) {
        <span class="stamp stamp-{win.verdict.name}">
          "{verdict_name(win.verdict)}"
          if win.has_star { " ★" }
        </span>
      } else if saves.archive.file(docket) is some(file) and file.is_begun() {
        <small><i>"Begun"</i></small>
      }
      if tally is some(line) { <small class="tally">{line}</small> }
    </a>
  </li>
}
