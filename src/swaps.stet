// Pairs the homes that are waiting for one of a portal's slots with the worse ones that they
// replace. Each home is known by its position in the ranking.
import ./advert { Terms }
import ./ledger { Ledger }
import ./plan { Home }

pub data Lineup {
  waiting: List<Size>,  // best first
  free_slots: Size,     // including those of homes that are due to be withdrawn anyway
  leaving: List<Size>,  // the homes that have given up their slots, worst first
  holders: List<Size>,  // the others that are replaceable once they've had their stay, worst first
}

pub data Pair { newcomer: Size, holder: Size }

// Returns the pairs that stand, best newcomer first. Each home that's already leaving uses up a
// newcomer's turn before any other is paired, so that no newcomer pushes out a second.
pub fn Lineup.pairs(self, homes: [Home], book: Ledger, terms: Terms, date: Moment) -> List<Pair> {
  var pairs = List<Pair>()
  for turn, holder in @leaving + @holders.filter(at => has_had_stay(homes[at], book, terms, date)) {
    newcomer = @waiting.get(@free_slots + turn) else break

    // A home that's leaving before its stay is over does so for a lowered limit, and not for a
    // pair.
    if has_had_stay(homes[holder], book, terms, date)
        and displaces(homes[newcomer], homes[holder]) {
      pairs.push(Pair { newcomer, holder })
    }
  }

  pairs
}

pub fn has_had_stay(home: Home, book: Ledger, terms: Terms, date: Moment) -> Bool {
  terms.min_stay_seconds is some(seconds) and book.has_stayed(home.id, seconds, date)
}

// Price or name alone replaces nobody.
fn displaces(newcomer: Home, holder: Home) -> Bool {
  :offered(new) = newcomer.source else return false
  :offered(held) = holder.source else return false
  (new.priority, new.details.status is :for_sale)
    > (held.priority, held.details.status is :for_sale)
}
