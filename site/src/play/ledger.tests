import ../cases/docket { Docket }
import ../rules/notes { Notes }
import ../rules/samples { small_case }
import ./archive { Archive, Progress }
import ./tally { Tally, tally_of }

// Records some progress as the page does.
fn save(edit archive: Archive, edit ledger: Ledger, docket: Docket, progress: Progress) {
  ledger.follow(archive.wins())
  archive.record(docket, progress)
  ledger.follow(archive.wins())
}

type Number = Int where 1 <= it <= 3
type Move = begin(Number) | hint(Number) | win(Number) | win_fifty_elsewhere
type Moves = List<Move> where it.size <= 12

test "a tally agrees with a plain list of first wins, however many cases are forgotten" (
  moves: Moves,
) {
  blank = Progress {
    notes: Notes.blank(small_case().evidence.garden),
    has_had_hint: false,
    verdict: none,
  }

  won = Progress { ..blank, verdict: :guilty }
  var archive = Archive {}, ledger = Ledger {}
  var hinted = List<Int>(), closed = List<Int>(), starred = 0, elsewhere = 0
  for move in moves {
    match move {
      :begin(number) => save(edit archive, edit ledger, :sitting(:petty, number), blank)
      :hint(number) => {
        save(edit archive, edit ledger, :sitting(:petty, number), Progress {
          ..blank,
          has_had_hint: true,
        })

        hinted.push(number)
      }
      :win(number) => {
        save(edit archive, edit ledger, :sitting(:petty, number), won)
        if not closed.has(number) {
          closed.push(number)
          if not hinted.has(number) { starred += 1 }
        }
      }
      :win_fifty_elsewhere => for _ in 0..50 {
        elsewhere += 1
        save(edit archive, edit ledger, :sitting(:high, elsewhere), won)
      }
    }

    wins = ledger.first_wins(archive.wins())
    expect tally_of(wins, :court(:petty)) == Tally { closed: closed.size, starred }
    expect tally_of(wins, :court(:high)) == Tally { closed: elsewhere, starred: elsewhere }
  }
}
