import widgets/tooltips
import ./cases/casebook { chapters }
import ./play/hearing { Hearing }
import ./rules/sketch { read_sketch }

view Page() {
  case = read_sketch(chapters[0].sketch) else return

  <Hearing
    case={case}
    title={chapters[0].title}
    charge={chapters[0].charge}
    lesson={chapters[0].lesson}
    epilogue={chapters[0].epilogue}
  />
  <tooltips.Tooltips/>
}
