import ./board/board { Board }
import ./cases/casebook { chapters }
import ./rules/notes { Notes }
import ./rules/sketch { read_sketch }

view Page() {
  case = read_sketch(chapters[0].sketch) else return

  <main class="flow narrow">
    <h1>{chapters[0].title}</h1>
    <Board evidence={case.evidence} notes={Notes.blank(case.evidence.garden)}/>
  </main>
}
