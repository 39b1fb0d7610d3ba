// What the tests of the rules share.
import ./case { Case }
import ./plots { Shading, grid_size }
import ./sketch { read_sketch }

pub const small_sketch = """
  -    A1↓  -    sty  -
  B2→  .    #    #    -
  -    T    #    .    A1←
  -    .    .    .    shed
  -    -    B0*  -    -
  """

pub fn small_case() -> Case {
  read_sketch(small_sketch) else panic("the sample breaks a rule")
}

// Each word is a row, in which # is trampled, ? is undecided and anything else is spared.
pub fn shaded(rows: Str) -> Shading {
  var shading = small_case().evidence.garden.blank_shading()
  for row, word in rows.words().list() {
    for column, sign in word.bytes {
      shading[row * grid_size + column] = match sign {
        '#' => :trampled
        '?' => :undecided
        else => :spared
      }
    }
  }

  shading
}
