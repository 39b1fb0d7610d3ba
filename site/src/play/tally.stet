// Counts the fresh cases that have been won.
import ../cases/court { Court }
import ../cases/docket { Docket }

// A case's first win earns a star if it took no hint.
pub type HasStar = Bool

// Each case that's been won, by its id.
pub type Wins = Map<Text, HasStar>

// The cases that are counted together.
pub type Series = court(Court) | daily

pub data Tally { closed: Int, starred: Int }

pub fn tally_of(wins: Wins, series: Series) -> Tally {
  claim result.closed == wins.keys().count(id => is_in(id, series))
  claim result.starred == wins.keys().count(id => is_in(id, series) and wins.get(id) == true)
  claim 0 <= result.starred <= result.closed

  Tally {
    closed: wins.count((id, _) => series_of(id) == series),
    starred: wins.count((id, has_star) => has_star and series_of(id) == series),
  }
}

spec fn is_in(id: Str, series: Series) -> Bool {
  match series {
    :court(court) => Docket.from_id(id) is some(:sitting(its_court, _)) and its_court == court
    :daily => Docket.from_id(id) is some(:daily(_))
  }
}

fn series_of(id: Str) -> Series? {
  match try Docket.from_id(id) {
    :chapter(_) => none
    :sitting(court, _) => :court(court)
    :daily(_) => :daily
  }
}
