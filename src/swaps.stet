// On a portal that has `min_stay_seconds`, a waiting home can replace a worse one.
//
// A *pair* is a waiting home, its *newcomer*, and the *holder* of the slot that it would take.
// Their swap begins with the holder's withdrawal. From then on the holder is *leaving*, and the
// ledger names the newcomer as a *successor*, whose slot waits for it while it's being edited.
//
// `queue` makes the pairs, `add_to_plan` acts on them, `begin` records a swap, and
// `lapsed_successors` finds those that came to nothing. Each home is known by its position in the
// ranking.
import ./advert { Terms }
import ./entitlement {
  are_ready_to_swap, awaits_whole_photos, has_had_its_stay, is_clearly_better, is_next_step,
  is_successor_being_edited, may_replace, may_stay, wants_slot,
}
import ./ledger { Ledger, Withdrawal }
import ./plan { Home, Placement }

data Lineup {
  waiting: List<Size>,  // best first
  vacancies: Size,      // the slots that are empty, or whose homes are due to be withdrawn anyway
  leaving: List<Size>,  // the homes that have given up their slots, worst first
  holders: List<Size>,  // the others that are replaceable once they've had their stay, worst first
}

// What's in store for a waiting home.
pub type Prospect = takes_free_slot | replaces(Size) | awaits_stay | waits

pub data Turn { home: Size, prospect: Prospect }

// Returns what's in store for each home that's eligible and has no slot, best first.
pub fn queue(homes: [Home], book: Ledger, terms: Terms, date: Moment) -> List<Turn> {
  claim every turn in result {
    turn.home < homes.size and wants_slot(homes[turn.home], book, terms)
  }

  claim result.size == homes.count(home => wants_slot(home, book, terms))
  claim every j in 0..result.size {
    every i in 0..j { result[i].home < result[j].home }
  }

  claim every turn in result {
    if turn.prospect is :replaces(at) { may_replace(homes, turn.home, at, book, terms, date) }
  }

  // No two newcomers count on the same slot.
  claim every j in 0..result.size {
    every i in 0..j {
      result[i].prospect is not :replaces(_) or result[i].prospect != result[j].prospect
    }
  }

  // The best take the slots that are free, or whose homes are due to go, and replace nobody.
  claim every rank, turn in result {
    if rank < terms.slots - homes.count(home => may_stay(home, book, terms, date)) {
      turn.prospect is :takes_free_slot
    }
  }

  line_up(homes, book, terms, date).turns(homes, book, terms, date)
}

spec fn is_best_first(positions: [Size]) -> Bool {
  every j in 0..positions.size {
    every i in 0..j { positions[i] < positions[j] }
  }
}

spec fn is_worst_first(positions: [Size]) -> Bool {
  every j in 0..positions.size {
    every i in 0..j { positions[i] > positions[j] }
  }
}

fn line_up(homes: [Home], book: Ledger, terms: Terms, date: Moment) -> Lineup {
  claim every at in result.waiting { at < homes.size and wants_slot(homes[at], book, terms) }
  claim result.waiting.size == homes.count(home => wants_slot(home, book, terms))
  claim is_best_first(result.waiting)
  claim result.vacancies
    == max(terms.slots - homes.count(home => may_stay(home, book, terms, date)), 0)
  claim every at in result.leaving { at < homes.size and book.has_given_up(homes[at].id) }
  claim every at in result.holders {
    at < homes.size and not awaits_whole_photos(homes[at], book, terms)
  }

  claim every at in result.holders { not book.has_given_up(homes[at].id) }
  claim is_worst_first(result.leaving) and is_worst_first(result.holders)

  var lineup = Lineup { waiting: [], vacancies: terms.slots, leaving: [], holders: [] }
  for at, home in homes {
    // Each list grows in the order of the ranking.
    invariant every earlier in lineup.waiting { earlier < at }
    invariant every earlier in lineup.leaving { earlier < at }
    invariant every earlier in lineup.holders { earlier < at }
    invariant is_best_first(lineup.leaving) and is_best_first(lineup.holders)
    invariant lineup.waiting.size == homes[..at].count(done => wants_slot(done, book, terms))
    invariant lineup.vacancies
      == max(terms.slots - homes[..at].count(done => may_stay(done, book, terms, date)), 0)

    match plan.bid(home, book, terms, date) {
      :enter => lineup.waiting.push(at)
      :keep if lineup.vacancies > 0 => {
        lineup.vacancies -= 1
        if terms.min_stay_seconds is none { continue }
        if book.has_given_up(home.id) {
          lineup.leaving.push(at)
        } else if home.source is :offered(_) and plan.photo_mistake(home, book, terms) is none {
          lineup.holders.push(at)
        }
      }
      :keep | :out(_) => {}
    }
  }

  lineup.leaving.reverse()
  lineup.holders.reverse()
  lineup
}

// Returns a turn for each waiting home, best first.
fn Lineup.turns(self, homes: [Home], book: Ledger, terms: Terms, date: Moment) -> List<Turn> {
  replaceable = @holders.filter(at => has_had_stay(homes[at], book, terms, date))
  List.filled_by(@waiting.size, rank => {
    newcomer = homes[@waiting[rank]]

    // Each home that's already leaving uses up a turn, so that no newcomer pushes out a second.
    behind = rank - @vacancies - @leaving.size
    prospect: Prospect = if rank < @vacancies {
      :takes_free_slot
    } else if behind < 0 {
      at = @leaving[rank - @vacancies]
      stands = has_had_stay(homes[at], book, terms, date) and displaces(newcomer, homes[at])
      if stands { :replaces(at) } else { :takes_free_slot }
    } else if replaceable.get(behind) is some(at) and displaces(newcomer, homes[at]) {
      :replaces(at)
    } else if @holders.get(behind) is some(at) and displaces(newcomer, homes[at]) {
      :awaits_stay
    } else {
      :waits
    }

    Turn { home: @waiting[rank], prospect }
  })
}

fn has_had_stay(home: Home, book: Ledger, terms: Terms, date: Moment) -> Bool {
  claim result == has_had_its_stay(home, book, terms, date)

  terms.min_stay_seconds is some(seconds) and book.has_stayed(home.id, seconds, date)
}

// Price or name alone replaces nobody.
fn displaces(newcomer: Home, holder: Home) -> Bool {
  claim result == is_clearly_better(newcomer, holder)

  :offered(new) = newcomer.source else return false
  :offered(held) = holder.source else return false
  (new.priority, new.details.status is :for_sale)
    > (held.priority, held.details.status is :for_sale)
}

// Adds the swaps to a plan that has none. Its first placements are those of the homes, in order.
pub fn add_to_plan(
  edit placements: [Placement],
  homes: [Home],
  book: Ledger,
  terms: Terms,
  date: Moment,
) {
  proved require plan.is_ranked(homes), has_no_pairs(placements, homes)

  if terms.min_stay_seconds is none { return }
  place_leaving(edit placements, homes, book)
  place_pairs(edit placements, homes, book, terms, date)
}

spec fn has_no_pairs(placements: [Placement], homes: [Home]) -> Bool {
  placements.size >= homes.size and every placement in placements { placement.partner is none }
}

// A home that has given up its slot goes, whether or not its pair still stands.
fn place_leaving(edit placements: [Placement], homes: [Home], book: Ledger) {
  proved require placements.size >= homes.size
  claim every i, was in old placements {
    placements[i] == was
      or (i < homes.size
        and book.has_given_up(homes[i].id)
        and placements[i] == Placement { ..was, standing: :left_out(:replaced) })
  }

  for at, home in homes {
    if book.has_given_up(home.id) and placements[at].standing is not :left_out(_) {
      placements[at].standing = :left_out(:replaced)
    }
  }
}

// Gives each pair's homes their partners, and has the newcomer get ready. The holder is withdrawn
// once this pair and all the earlier ones are ready.
fn place_pairs(
  edit placements: [Placement],
  homes: [Home],
  book: Ledger,
  terms: Terms,
  date: Moment,
) {
  proved require plan.is_ranked(homes), has_no_pairs(placements, homes)
  claim only_pairs_differ(placements, old placements, homes, book, terms, date)
  claim has_one_holder_each(placements, homes, book)

  var is_ready = not homes.any(home => may_be_half_saved(home, book, terms, date))
  turns = queue(homes, book, terms, date)
  for rank, turn in turns {
    invariant only_pairs_differ(placements, old placements, homes, book, terms, date)
    invariant has_one_holder_each(placements, homes, book)
    invariant every i, home in homes {
      every later in rank..turns.size {
        if book.slots.has(home.id) { placements[i].partner != homes[turns[later].home].id }
      }
    }

    invariant every later in rank..turns.size {
      if turns[later].prospect is :replaces(at) { placements[at].partner is none }
    }

    :replaces(at) = turn.prospect else continue
    newcomer = homes[turn.home]
    holder = homes[at]
    placements[turn.home].partner = holder.id
    placements[at].partner = newcomer.id

    // A newcomer's photos need no slot, but its advert waits for one like any other.
    step = plan.progress(newcomer, book, terms)
    is_prepared = step is :needs_publishing(_)
    if not is_prepared { placements[turn.home].standing = step }
    is_ready = is_ready and is_prepared and holder.is_settled
    prove may_replace(homes, turn.home, at, book, terms, date)
    prove if is_ready { are_ready_to_swap(newcomer, holder, book, terms) }
    if is_ready { placements[at].standing = :left_out(:replaced) }
  }
}

// Whether each home stands as it did, unless it's a newcomer that's getting ready, or a holder that
// makes way for its partner.
spec fn only_pairs_differ(
  placements: [Placement],
  earlier: [Placement],
  homes: [Home],
  book: Ledger,
  terms: Terms,
  date: Moment,
) -> Bool {
  placements.size == earlier.size
    and placements.size >= homes.size
    and (every i, was in earlier {
      placements[i].home == was.home and (i < homes.size or placements[i] == was)
    })
    and every i, home in homes {
      placements[i].standing == earlier[i].standing
        or (placements[i].standing is :needs_photos(_) | :on_hold
          and placements[i].partner is not none
          and wants_slot(home, book, terms)
          and is_next_step(placements[i].standing, home, book, terms))
        or (placements[i].standing is :left_out(:replaced) and any j, newcomer in homes {
          placements[i].partner == newcomer.id
            and may_replace(homes, j, i, book, terms, date)
            and are_ready_to_swap(newcomer, home, book, terms)
        })
    }
}

// Whether no two homes make way for the same newcomer.
spec fn has_one_holder_each(placements: [Placement], homes: [Home], book: Ledger) -> Bool {
  placements.size >= homes.size and every i, home in homes {
    every j in 0..i {
      if book.slots.has(home.id) and book.slots.has(homes[j].id) {
        placements[i].partner is none or placements[i].partner != placements[j].partner
      }
    }
  }
}

// Such a home has no rank until its file settles, and may then be the one that has to make way.
fn may_be_half_saved(home: Home, book: Ledger, terms: Terms, date: Moment) -> Bool {
  not home.is_settled
    and home.source is :unavailable(:unreadable(_) | :removed)
    and has_had_stay(home, book, terms, date)
}

// Records the swap that this withdrawal is for.
pub fn begin(edit book: Ledger, sent: Withdrawal, placements: [Placement]) {
  // A home that's over a lowered limit would otherwise inherit the room that this one leaves.
  surplus = placements.filter(other => other.standing is :left_out(:no_slot))
  book.give_up_slots([sent.home] + surplus.map(other => other.home))

  // A new swap counts on the pairs before it. One that's repeated adds nobody, since its partner
  // may be standing in for a successor that's half saved.
  if not sent.was_given_up {
    leaving = placements.filter(other => book.has_given_up(other.home))
    book.add_successors(leaving.filter_map(other => other.partner))
  }
}

// Whether the home is a successor that a slot has to wait for.
pub fn is_awaited(home: Home, book: Ledger) -> Bool {
  claim result == is_successor_being_edited(home, book)

  not home.is_settled and book.successors.has(home.id) and not book.slots.has(home.id)
}

// Counts the free slots that wait for successors' edits to settle. Slots are all alike, so those
// that swaps have yet to free will do for some.
pub fn held_slots(homes: [Home], book: Ledger) -> Size {
  leaving = book.slots.count((_, slot) => slot.is_given_up)
  max(homes.count(home => is_awaited(home, book)) - leaving, 0)
}

// Returns the successors that have settled as ineligible, or lost their slots to better homes.
pub fn lapsed_successors(homes: [Home], book: Ledger, terms: Terms, date: Moment) -> List<Text> {
  var lapsed = Set.of(book.successors.keys().filter(id => not book.slots.has(id)))
  if lapsed.is_empty() { return [] }

  for home in homes {
    if not home.is_settled { lapsed.swap_remove(home.id) }
  }

  for Turn { home, prospect } in queue(homes, book, terms, date) {
    if prospect is :takes_free_slot
        or (prospect is :replaces(at) and book.has_given_up(homes[at].id)) {
      lapsed.swap_remove(homes[home].id)
    }
  }

  lapsed.keys()
}
