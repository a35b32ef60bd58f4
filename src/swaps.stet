// On a portal that has `min_stay_seconds`, a waiting home can replace a worse one.
//
// A *pair* is a waiting home, its *newcomer*, and the *holder* of the slot that it would take.
// Their swap begins with the holder's withdrawal. From then on the holder is *leaving*, and the
// ledger names the newcomer as a *successor*, whose slot waits for it while it's being edited.
//
// Each home is known by its position in the ranking.
import ./advert { Terms }
import ./entitlement { has_had_its_stay, is_clearly_better }
import ./ledger { Ledger }
import ./plan { Home }

pub data Lineup {
  waiting: List<Size>,  // best first
  vacancies: Size,      // the slots that are empty, or whose homes are due to be withdrawn anyway
  leaving: List<Size>,  // the homes that have given up their slots, worst first
  holders: List<Size>,  // the others that are replaceable once they've had their stay, worst first
}

// What's in store for a waiting home.
pub type Prospect = takes_free_slot | replaces(Size) | awaits_stay | waits

pub data Turn { home: Size, prospect: Prospect }

// Returns a turn for each waiting home, best first.
pub fn Lineup.turns(self, homes: [Home], book: Ledger, terms: Terms, date: Moment) -> List<Turn> {
  replaceable = @holders.filter(at => has_had_stay(homes[at], book, terms, date))
  List.filled_by(@waiting.size, rank => {
    newcomer = homes[@waiting[rank]]

    // Each home that's already leaving uses up a turn, so that no newcomer pushes out a second.
    behind = rank - @vacancies - @leaving.size
    prospect: Prospect = if rank < @vacancies {
      :takes_free_slot
    } else if behind < 0 {
      at = @leaving[rank - @vacancies]
      stands = has_had_stay(homes[at], book, terms, date) and displaces(newcomer, homes[at])
      if stands { :replaces(at) } else { :takes_free_slot }
    } else if replaceable.get(behind) is some(at) and displaces(newcomer, homes[at]) {
      :replaces(at)
    } else if @holders.get(behind) is some(at) and displaces(newcomer, homes[at]) {
      :awaits_stay
    } else {
      :waits
    }

    Turn { home: @waiting[rank], prospect }
  })
}

pub fn has_had_stay(home: Home, book: Ledger, terms: Terms, date: Moment) -> Bool {
  claim result == has_had_its_stay(home, book, terms, date)

  terms.min_stay_seconds is some(seconds) and book.has_stayed(home.id, seconds, date)
}

// Price or name alone replaces nobody.
fn displaces(newcomer: Home, holder: Home) -> Bool {
  claim result == is_clearly_better(newcomer, holder)

  :offered(new) = newcomer.source else return false
  :offered(held) = holder.source else return false
  (new.priority, new.details.status is :for_sale)
    > (held.priority, held.details.status is :for_sale)
}
