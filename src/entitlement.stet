// Which homes are entitled to a portal's slots, as README.md and NOTES.md put it. None of this
// runs: src/plan is proved to agree with it, so keep the two apart.
import ./advert { Offer, Photo, Terms }
import ./ledger { Ledger }
import ./plan { Home, Standing }

// The home's photos that the portal hasn't refused, and that haven't been found not to be whole.
pub spec fn usable_photos(id: Str, offer: Offer, book: Ledger) -> [Photo] {
  offer.photos.filter(photo => book.verdict(id, photo.id) is not some(:refused(_) | :not_whole))
}

// The photos that its advert should have.
pub spec fn due_photos(id: Str, offer: Offer, book: Ledger, terms: Terms) -> [Photo] {
  usable = usable_photos(id, offer, book)
  usable[..min(usable.size, terms.max_photos else usable.size)]
}

// Whether the home is on offer and meets the portal's terms, with an advert that it hasn't refused.
pub spec fn is_eligible(home: Home, book: Ledger, terms: Terms) -> Bool {
  :offered(offer) = home.source else return false
  terms.are_met_by(offer.details, usable_photos(home.id, offer, book).size)
    and book.refusals.get(home.id)?.version
      != offer.version(due_photos(home.id, offer, book, terms))
}

// Whether an advert of the home's is under way, or else it's live and has no refused change.
spec fn survives_mistakes(home: Home, book: Ledger) -> Bool {
  slot = book.slots.get(home.id) else return false
  slot.is_publishing
    or (slot.shown is not none and slot.open_calls == 0 and not slot.is_change_refused)
}

// Whether such a home misses the terms only because some files aren't whole pictures.
pub spec fn awaits_whole_photos(home: Home, book: Ledger, terms: Terms) -> Bool {
  :offered(offer) = home.source else return false
  unrefused = offer.photos.count(photo => book.verdict(home.id, photo.id) is not some(:refused(_)))
  survives_mistakes(home, book)
    and usable_photos(home.id, offer, book).size < terms.min_photos
    and terms.are_met_by(offer.details, unrefused)
}

pub spec fn wants_slot(home: Home, book: Ledger, terms: Terms) -> Bool {
  not book.slots.has(home.id) and is_eligible(home, book, terms)
}

pub spec fn is_successor_being_edited(home: Home, book: Ledger) -> Bool {
  book.successors.has(home.id) and not book.slots.has(home.id) and not home.is_settled
}

pub spec fn competes_for_slot(home: Home, book: Ledger, terms: Terms) -> Bool {
  wants_slot(home, book, terms) and not is_successor_being_edited(home, book)
}

// The slot of a home that's on its way out isn't free yet. And once the homes that have given up
// their slots are gone, there has to be one left for each successor that's being edited.
spec fn free_slots(homes: [Home], book: Ledger, terms: Terms) -> Int {
  empty = terms.slots - book.slots.size
  after_swaps = empty + book.slots.count((_, slot) => slot.is_given_up)
  min(empty, after_swaps - homes.count(home => is_successor_being_edited(home, book)))
}

// Whether the home's status or its `is_hidden` has been unreadable for the portal's whole grace,
// and for two seconds at least if it's being edited.
pub spec fn has_used_its_grace(home: Home, book: Ledger, terms: Terms, date: Moment) -> Bool {
  grace = Duration.from_seconds(terms.grace_seconds)
  due = if home.is_settled { grace } else { max(grace, 2s) }
  home.source is :unavailable(:unreadable(_))
    and (not home.essentials.has_status or home.essentials.is_hidden is none)
    and (due == 0s
      or (book.slots.get(home.id)?.unreadable_since is some(since) and date - since >= due))
}

// Whether the last `is_hidden` that could be read was true.
pub spec fn hides_address(home: Home, book: Ledger) -> Bool {
  if home.source is :offered(offer) { return offer.details.street is none }
  home.essentials.is_hidden == true
    or (home.essentials.is_hidden is none and book.slots.get(home.id)?.was_hidden == true)
}

// Whether the listing's advert is up already, or can be sent with no upload.
spec fn is_advert_ready(home: Home, book: Ledger, terms: Terms) -> Bool {
  :offered(offer) = home.source else return false
  if awaits_whole_photos(home, book, terms) { return false }

  photos = due_photos(home.id, offer, book, terms)
  book.confirmed(home.id)?.version == offer.version(photos)
    or every photo in photos { book.has_accepted(home.id, photo.id) }
}

pub spec fn is_stuck_with_its_street(home: Home, book: Ledger, terms: Terms) -> Bool {
  home.is_settled
    and hides_address(home, book)
    and book.may_show_street(home.id)
    and (book.has_hiding_failed(home.id) or not is_advert_ready(home, book, terms))
}

// Besides an eligible home, one that's being edited keeps its slot, and so does a live one whose
// listing has a mistake.
pub spec fn may_stay(home: Home, book: Ledger, terms: Terms, date: Moment) -> Bool {
  book.slots.has(home.id)
    and not plan.must_go(home)
    and not has_used_its_grace(home, book, terms, date)
    and not is_stuck_with_its_street(home, book, terms)
    and (is_eligible(home, book, terms)
      or not home.is_settled
      or awaits_whole_photos(home, book, terms)
      or (home.source is :unavailable(:unreadable(_)) and survives_mistakes(home, book)))
}

// Whether the home at `at` is entitled to a slot, swaps aside, and the better homes don't use them
// all up.
pub spec fn has_place(homes: [Home], at: Int, book: Ledger, terms: Terms, date: Moment) -> Bool {
  home = homes.get(at) else return false
  if book.slots.has(home.id) {
    may_stay(home, book, terms, date)
      and homes[..at].count(better => may_stay(better, book, terms, date)) < terms.slots
  } else {
    competes_for_slot(home, book, terms)
      and homes[..at].count(better => competes_for_slot(better, book, terms))
        < free_slots(homes, book, terms)
  }
}

// Whether this is what's left to do for a home that has a place. It waits only while its file is
// being edited or can't be read, or for whole photos, and it's live only if the portal confirmed
// this very advert.
pub spec fn is_next_step(standing: Standing, home: Home, book: Ledger, terms: Terms) -> Bool {
  :offered(offer) = home.source else return standing is :on_hold
  if not home.is_settled or awaits_whole_photos(home, book, terms) { return standing is :on_hold }

  photos = due_photos(home.id, offer, book, terms)
  if book.confirmed(home.id)?.version == offer.version(photos) { return standing is :live }

  missing = photos.filter(photo => not book.has_accepted(home.id, photo.id))
  if not missing.is_empty() {
    return standing is :needs_photos(wanted) and wanted == missing
  }

  standing is :needs_publishing(ad)
    and ad.details == offer.details
    and ad.photo_ids == photos.map(photo => photo.id)
    and ad.version == offer.version(photos)
}

pub spec fn has_had_its_stay(home: Home, book: Ledger, terms: Terms, date: Moment) -> Bool {
  seconds = terms.min_stay_seconds else return false
  slot = book.slots.get(home.id) else return false
  slot.stay is :over
    or (slot.stay is :since(began)
      and (seconds == 0 or date - began >= Duration.from_seconds(seconds)))
}

pub spec fn is_clearly_better(newcomer: Home, holder: Home) -> Bool {
  :offered(new) = newcomer.source else return false
  :offered(held) = holder.source else return false
  new.priority > held.priority
    or (new.priority == held.priority
      and new.details.status is :for_sale
      and held.details.status is :under_offer)
}

// Whether a pair of the homes at these positions would stand.
pub spec fn may_replace(
  homes: [Home],
  new: Int,
  held: Int,
  book: Ledger,
  terms: Terms,
  date: Moment,
) -> Bool {
  newcomer = homes.get(new) else return false
  holder = homes.get(held) else return false
  wants_slot(newcomer, book, terms)
    and is_clearly_better(newcomer, holder)
    and has_had_its_stay(holder, book, terms, date)
    and (book.has_given_up(holder.id) or not awaits_whole_photos(holder, book, terms))
}

pub spec fn are_ready_to_swap(newcomer: Home, holder: Home, book: Ledger, terms: Terms) -> Bool {
  :offered(offer) = newcomer.source else return false
  newcomer.is_settled
    and holder.is_settled
    and every photo in due_photos(newcomer.id, offer, book, terms) {
      book.has_accepted(newcomer.id, photo.id)
    }
}

// While their listings stay the same, a replaced home can neither replace its newcomer, nor be
// given a free slot ahead of it.
pub proof fn homes_never_take_turns(newcomer: Home, holder: Home) {
  require is_clearly_better(newcomer, holder)
  claim not is_clearly_better(holder, newcomer) and plan.outranks(newcomer, holder)
}

// No home is given a free slot while a better one that's eligible goes without.
pub proof fn no_home_is_passed_over(
  homes: [Home],
  given: Int,
  rival: Int,
  book: Ledger,
  terms: Terms,
  date: Moment,
) {
  require plan.is_ranked(homes), 0 <= given < homes.size, 0 <= rival < homes.size
  require not book.slots.has(homes[given].id), has_place(homes, given, book, terms, date)
  require competes_for_slot(homes[rival], book, terms), plan.outranks(homes[rival], homes[given])
  claim has_place(homes, rival, book, terms, date)
}

// An eligible home goes without only if every free slot has been given to another.
pub proof fn no_slot_stands_idle(
  homes: [Home],
  waiting: Int,
  book: Ledger,
  terms: Terms,
  date: Moment,
) {
  require 0 <= waiting < homes.size
  require competes_for_slot(homes[waiting], book, terms),
    not has_place(homes, waiting, book, terms, date)
  claim range_list(0, waiting).count(at => gets_free_slot(homes, at, book, terms, date))
    >= free_slots(homes, book, terms)

  free_slots_go_in_order(homes, waiting, book, terms, date)
}

spec fn gets_free_slot(homes: [Home], at: Int, book: Ledger, terms: Terms, date: Moment) -> Bool {
  has_place(homes, at, book, terms, date) and not book.slots.has(homes[at].id)
}

proof fn free_slots_go_in_order(homes: [Home], end: Int, book: Ledger, terms: Terms, date: Moment) {
  require 0 <= end <= homes.size
  claim range_list(0, end).count(at => gets_free_slot(homes, at, book, terms, date)) == min(
    homes[..end].count(home => competes_for_slot(home, book, terms)),
    max(free_slots(homes, book, terms), 0),
  )

  if end > 0 { free_slots_go_in_order(homes, end - 1, book, terms, date) }
}

// Unless the limit has been lowered, only a swap makes an eligible home lose its slot to a better
// one.
pub proof fn no_home_is_pushed_out(
  homes: [Home],
  at: Int,
  book: Ledger,
  terms: Terms,
  date: Moment,
) {
  require plan.is_ranked(homes), 0 <= at < homes.size, book.slots.size <= terms.slots
  require book.slots.has(homes[at].id), is_eligible(homes[at], book, terms)
  require not is_stuck_with_its_street(homes[at], book, terms)
  claim has_place(homes, at, book, terms, date)

  spec staying = homes[..=at].filter(home => may_stay(home, book, terms, date))
  pigeonhole(staying, home => home.id, book.slots.keys())
}
