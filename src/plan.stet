// Compares the listings with what a portal has confirmed, and decides where each home stands there.
// The plan is always made afresh, so there's no queue of old edits to work through or to cancel.
import ./advert { Advert, Offer, Photo, Shortfall, Terms }
import ./entitlement {
  are_ready_to_swap, awaits_whole_photos, competes_for_slot, due_photos, has_place,
  has_used_its_grace, hides_address, is_next_step, is_stuck_with_its_street, may_replace, may_stay,
  usable_photos, wants_slot,
}
import ./ledger { Ledger }
import ./listing { Essentials, Giveaway, Status }
import ./swaps

// What a home's listing says, which is the same for every portal.
pub type Source = offered(Offer) | unavailable(Unavailability)

pub type Unavailability =
  | off_market(Status)
  | removed
  | reveals_address(Giveaway)
  | unreadable(Text)

// Why a home is left out of one portal.
pub type Reason =
  | unavailable(Unavailability)
  | shortfall(Shortfall)
  | refused(Text)
  | now_hidden  // The portal may be showing its street, and the advert without it isn't ready.
  | no_slot
  | replaced

// Something that an agent has to mend. A live home is usually left as it is meanwhile.
pub type Mistake = unreadable(why: Text) | half_copied_photo(name: Text)

// For this long after an edit, more are likely to follow.
pub const quiet_time = 2s

pub data Home {
  id: Text,
  source: Source,
  essentials: Essentials = Essentials { has_status: true, is_hidden: false },
  is_settled: Bool = true,  // false while it's being edited
}

// Whether the home mustn't be on any portal: it's off the market, its listing gives away its
// hidden address, or its file has stayed away.
pub spec fn must_go(home: Home) -> Bool {
  home.source is :unavailable(:off_market(_) | :reveals_address(_))
    or (home.source is :unavailable(:removed) and home.is_settled)
}

pub type Standing =
  | live
  | needs_photos(List<Photo>)
  | needs_publishing(Advert)
  | on_hold           // It's left as it is, because it's being edited or has a mistake.
  | left_out(Reason)  // If it has a slot, it has to be withdrawn.

pub data Placement {
  home: Text,
  standing: Standing,
  partner: Text? = none,  // the home that it's to replace, or to make way for
}

pub fn Placement.needs_calls(self, book: Ledger) -> Bool {
  match @standing {
    :needs_photos(_) | :needs_publishing(_) => true
    :left_out(_) => book.slots.has(@home)
    :live | :on_hold => false
  }
}

pub fn Placement.takes_street_down(self, book: Ledger) -> Bool {
  @standing is :needs_publishing(ad) and ad.details.street is none and book.may_show_street(@home)
}

// The ranking in README.md. A home that isn't on offer comes after all those that are.
pub spec fn outranks(a: Home, b: Home) -> Bool {
  :offered(x) = a.source else return b.source is :unavailable(_) and a.id < b.id
  :offered(y) = b.source else return true
  if x.priority != y.priority { return x.priority > y.priority }
  if x.details.status != y.details.status { return y.details.status is :under_offer }
  if x.details.price != y.details.price { return x.details.price > y.details.price }
  a.id < b.id
}

// No home is listed twice, and each outranks all those after it.
pub spec fn is_ranked(homes: [Home]) -> Bool {
  every j in 0..homes.size {
    every i in 0..j { homes[i].id != homes[j].id and outranks(homes[i], homes[j]) }
  }
}

pub spec fn has_distinct_ids(homes: [Home]) -> Bool {
  every j in 0..homes.size {
    every i in 0..j { homes[i].id != homes[j].id }
  }
}

pub fn sort_best_first(edit homes: [Home]) {
  claim is_permutation(homes, old homes)
  claim if has_distinct_ids(old homes) { is_ranked(homes) }

  homes.sort_with((a, b) => is_better(a, b))
}

fn is_better(a: Home, b: Home) -> Bool {
  claim result == outranks(a, b)

  match (a.source, b.source) {
    (:offered(x), :offered(y)) if merit(x) != merit(y) => merit(x) > merit(y)
    (:offered(_), :unavailable(_)) => true
    (:unavailable(_), :offered(_)) => false
    else => a.id < b.id
  }
}

fn merit(offer: Offer) -> (Int, Bool, Int) {
  (offer.priority, offer.details.status is :for_sale, offer.details.price)
}

// Whether the placements withdraw every home that has a slot but must go, or has no listing, and
// send only what the listings offer.
pub spec fn follows_listings(placements: [Placement], homes: [Home], book: Ledger) -> Bool {
  (every id, _ in book.slots {
    (any home in homes { home.id == id and not must_go(home) })
      or any placement in placements { placement.home == id and placement.standing is :left_out(_) }
  })
    and every placement in placements {
      match placement.standing {
        :needs_publishing(ad) => any home in homes {
          home.id == placement.home
            and home.source is :offered(offer)
            and ad.details == offer.details
        }
        :needs_photos(_) => any home in homes {
          home.id == placement.home and home.source is :offered(_)
        }
        :live | :on_hold | :left_out(_) => true
      }
    }
}

// Each home is placed, in order. No slot is overlooked, and one whose home has no listing is freed.
spec fn covers(placements: [Placement], homes: [Home], book: Ledger) -> Bool {
  placements.size >= homes.size
    and (every i, home in homes { placements[i].home == home.id })
    and (every id, _ in book.slots {
      any placement in placements { placement.home == id }
    })
    and every i in homes.size..placements.size {
      placements[i].standing is :left_out(_)
        and every home in homes { home.id != placements[i].home }
    }
}

// Whether the home is on its way to being live only if it's entitled to a slot, or is a newcomer
// that's getting ready, and then with the step that its listing calls for.
spec fn is_rightly_in(
  placement: Placement,
  homes: [Home],
  at: Int,
  book: Ledger,
  terms: Terms,
  date: Moment,
) -> Bool {
  home = homes.get(at) else return false
  is_next_step(placement.standing, home, book, terms)
    and (has_place(homes, at, book, terms, date)
      or (wants_slot(home, book, terms)
        and placement.partner is not none
        and placement.standing is :needs_photos(_) | :on_hold))
}

// Places each of the homes, which are sorted best first, and then any others that have a slot.
pub fn place(homes: [Home], book: Ledger, terms: Terms, date: Moment) -> List<Placement> {
  proved require is_ranked(homes)
  claim covers(result, homes, book)
  claim if terms.min_stay_seconds is none { result == allot(homes, book, terms, date) }

  claim every i in 0..homes.size {
    result[i].standing is :left_out(_) or is_rightly_in(result[i], homes, i, book, terms, date)
  }

  // A home that's entitled to a slot loses it only in a swap that has begun, or to its partner, who
  // may replace it and is ready to.
  claim every i, home in homes {
    if has_place(homes, i, book, terms, date) and result[i].standing is :left_out(_) {
      book.has_given_up(home.id) or any j, newcomer in homes {
        result[i].partner == newcomer.id
          and may_replace(homes, j, i, book, terms, date)
          and are_ready_to_swap(newcomer, home, book, terms)
      }
    }
  }

  // No two homes make way for the same newcomer.
  claim every i, home in homes {
    every j in 0..i {
      if book.slots.has(home.id) and book.slots.has(homes[j].id) {
        result[i].partner is none or result[i].partner != result[j].partner
      }
    }
  }

  // Neither its slot nor further edits keep such a home in.
  claim every i, home in homes {
    if must_go(home) or has_used_its_grace(home, book, terms, date) {
      result[i].standing is :left_out(_)
    }
  }

  // Nothing is sent for a home that isn't on offer, and an advert says what its own listing does.
  claim every i, home in homes {
    match result[i].standing {
      :needs_publishing(ad) => home.source is :offered(offer) and ad.details == offer.details
      :needs_photos(_) | :live => home.source is :offered(_)
      :on_hold | :left_out(_) => true
    }
  }

  claim follows_listings(result, homes, book)

  // Whatever is wrong with its listing or its photos, a home whose street may be up and is now
  // hidden is withdrawn, unless an advert without the street can be sent now, or is the one that's
  // up.
  claim every i, home in homes {
    if home.is_settled and book.may_show_street(home.id) and hides_address(home, book) {
      match result[i].standing {
        :left_out(_) => true
        :needs_publishing(ad) => ad.details.street is none and not book.has_hiding_failed(home.id)
        :live => home.source is :offered(offer) and offer.details.street is none
        :needs_photos(_) | :on_hold => false
      }
    }
  }

  var placements = allot(homes, book, terms, date)
  swaps.add_to_plan(edit placements, homes, book, terms, date)
  placements
}

// Places the homes as they stand before any is replaced.
fn allot(homes: [Home], book: Ledger, terms: Terms, date: Moment) -> List<Placement> {
  proved require is_ranked(homes)
  claim covers(result, homes, book) and every placement in result { placement.partner is none }

  // Just the homes that are entitled to a slot have one set aside.
  claim every i in 0..homes.size {
    (result[i].standing is not :left_out(_)) == has_place(homes, i, book, terms, date)
  }

  // Each of those is on its way to being live, with the advert that its listing calls for.
  claim every i, home in homes {
    result[i].standing is :left_out(_) or is_next_step(result[i].standing, home, book, terms)
  }

  bids = homes.map(home => if swaps.is_awaited(home, book) {
    Bid.out(:no_slot)
  } else {
    bid(home, book, terms, date)
  })

  awards = award_slots(bids, terms.slots, book.slots.size + swaps.held_slots(homes, book))
  prove every i in 0..homes.size { awards[i] == has_place(homes, i, book, terms, date) } by {
    prove bids[..i].count(bid => bid is :enter)
      == homes[..i].count(better => competes_for_slot(better, book, terms))
    prove bids[..i].count(bid => bid is :keep)
      == homes[..i].count(better => may_stay(better, book, terms, date))
  }

  var placements = List<Placement>(), unlisted = Set.of(book.slots.keys()), holders = 0
  for i, home in homes {
    invariant placements.size == i and every done in 0..i {
      (placements[done].standing is not :left_out(_)) == awards[done]
    }

    invariant every id: Text {
      unlisted.has(id) == (book.slots.has(id) and every done in homes[..i] { done.id != id })
    }

    unlisted.swap_remove(home.id)
    standing: Standing = match bids[i] {
      // If a lowered limit would have withdrawn it anyway, that's the reason to give.
      :out(:now_hidden) if holders >= terms.slots => :left_out(:no_slot)
      :out(reason) => :left_out(reason)
      :keep | :enter if awards[i] => progress(home, book, terms)
      :keep | :enter => :left_out(:no_slot)
    }

    if bids[i] is :keep | :out(:now_hidden) { holders += 1 }
    placements.push(Placement { home: home.id, standing })
  }

  placements + unlisted.map(home => Placement { home, standing: :left_out(:unavailable(:removed)) })
}

// What a home asks for: to keep the slot that it has, to get one, or nothing.
pub type Bid = keep | enter | out(Reason)

pub fn bid(home: Home, book: Ledger, terms: Terms, date: Moment) -> Bid {
  claim (result is :enter) == wants_slot(home, book, terms)
  claim (result is :keep) == may_stay(home, book, terms, date)

  has_slot = book.slots.has(home.id)
  objection: Reason? = match home.source {
    :offered(offer) => ineligibility(home.id, offer, book, terms)
    :unavailable(why) => :unavailable(why)
  }

  reason = objection else return if has_slot { bid_to_stay(home, book, terms) } else { :enter }
  stays = has_slot and is_left_as_it_is(home, book, terms, date)
  if stays { bid_to_stay(home, book, terms) } else { :out(reason) }
}

// Whether a home that isn't eligible may keep its slot for now.
fn is_left_as_it_is(home: Home, book: Ledger, terms: Terms, date: Moment) -> Bool {
  match home.source {
    :offered(_) => not home.is_settled or photo_mistake(home, book, terms) is not none
    :unavailable(:off_market(_) | :reveals_address(_)) => false
    :unavailable(:removed) => not home.is_settled
    :unavailable(:unreadable(_)) if is_out_of_grace(home, book, terms, date) => false
    // Until then, a typing mistake shouldn't cost a live home its slot.
    :unavailable(:unreadable(_)) => not home.is_settled or book.can_hold(home.id)
  }
}

// A street that's now hidden can't wait for an upload, a second try or the listing to be mended.
fn bid_to_stay(home: Home, book: Ledger, terms: Terms) -> Bid {
  claim result
    == if is_stuck_with_its_street(home, book, terms) { :out(:now_hidden) } else { :keep }

  slot = book.slots[home.id]
  is_hidden = match home.source {
    :offered(offer) => offer.details.street is none
    :unavailable(_) => home.essentials.is_hidden else slot.was_hidden
  }

  if not (is_hidden and slot.may_show_street and home.is_settled) { return :keep }
  if not slot.has_hiding_failed and progress(home, book, terms) is :live | :needs_publishing(_) {
    :keep
  } else {
    :out(:now_hidden)
  }
}

// Further saves don't put this off. But even with no grace, a file that's caught half written has
// its quiet time.
fn is_out_of_grace(home: Home, book: Ledger, terms: Terms, date: Moment) -> Bool {
  if home.essentials.are_readable() { return false }

  since = book.slots.get(home.id)?.unreadable_since else date
  waited = date - min(since, date)
  waited >= Duration.from_seconds(terms.grace_seconds) and (home.is_settled or waited >= quiet_time)
}

fn ineligibility(id: Str, offer: Offer, book: Ledger, terms: Terms) -> Reason? {
  usable = offer.photos.size - unusable_photo_count(id, offer, book)
  if terms.shortfall(offer.details, usable) is some(shortfall) { return :shortfall(shortfall) }

  refusal = try book.refusals.get(id)
  if refusal.version != offer.version(chosen_photos(id, offer, book, terms)) { return none }
  :refused(refusal.reason)
}

// If a live home has too few photos only because some files aren't whole, they count as missing,
// since they may be half copied. Returns the first of them.
pub fn photo_mistake(home: Home, book: Ledger, terms: Terms) -> Mistake? {
  claim (result is not none) == awaits_whole_photos(home, book, terms)

  :offered(offer) = home.source else return none
  if not book.can_hold(home.id) { return none }

  usable = offer.photos.size - unusable_photo_count(home.id, offer, book)
  if usable >= terms.min_photos { return none }

  broken = offer.photos.filter(photo => book.verdict(home.id, photo.id) is some(:not_whole))
  proof unrefused_photos_are_usable_or_broken(home.id, offer.photos, book)
  if terms.shortfall(offer.details, usable + broken.size) is not none { return none }
  :half_copied_photo(broken[0].name)
}

proof fn unrefused_photos_are_usable_or_broken(id: Str, photos: [Photo], book: Ledger) {
  claim photos.count(photo => book.verdict(id, photo.id) is not some(:refused(_)))
    == photos.count(photo => book.verdict(id, photo.id) is not some(:refused(_) | :not_whole))
      + photos.count(photo => book.verdict(id, photo.id) is some(:not_whole))

  if photos.size > 0 {
    unrefused_photos_are_usable_or_broken(id, photos[..photos.size - 1], book)
  }
}

fn unusable_photo_count(id: Str, offer: Offer, book: Ledger) -> Size {
  claim result == offer.photos.size - usable_photos(id, offer, book).size

  verdicts = book.photos.get(id) else return 0
  offer.photos.count(photo => verdicts.get(photo.id) is some(:refused(_) | :not_whole))
}

// Returns which of the bids, best first, get a slot. `taken` includes the slots of homes that are
// on their way out, and those that are held for successors.
fn award_slots(bids: [Bid], slots: Size, taken: Size) -> List<Bool> {
  claim result.size == bids.size
  claim every i in 0..bids.size {
    if bids[i] is :out(_) { not result[i] }
  }

  // A home gets a free slot exactly if the better homes that want one don't use them all up.
  claim every i in 0..bids.size {
    if bids[i] is :enter {
      result[i] == (bids[..i].count(bid => bid is :enter) < slots - taken)
    }
  }

  // A home loses its slot only if the better ones that have slots are enough to fill the limit.
  claim every i in 0..bids.size {
    if bids[i] is :keep { result[i] == (bids[..i].count(bid => bid is :keep) < slots) }
  }

  var awards = List<Bool>(), keeping = 0, entering = 0
  for bid in bids {
    match bid {
      :keep => {
        awards.push(keeping < slots)
        keeping += 1
      }
      :enter => {
        awards.push(entering < slots - taken)
        entering += 1
      }
      :out(_) => awards.push(false)
    }
  }

  awards
}

// Returns what's left to do for a home that has been awarded a slot, or is a pair's newcomer.
pub fn progress(home: Home, book: Ledger, terms: Terms) -> Standing {
  claim is_next_step(result, home, book, terms)

  :offered(offer) = home.source else return :on_hold
  if not home.is_settled or photo_mistake(home, book, terms) is not none { return :on_hold }

  photos = chosen_photos(home.id, offer, book, terms)
  if book.confirmed(home.id) is some(shown) and shown.version == offer.version(photos) {
    return :live
  }

  missing = photos.filter(photo => not book.has_accepted(home.id, photo.id))
  if missing.is_empty() { :needs_publishing(offer.advert(photos)) } else { :needs_photos(missing) }
}

// A refused photo is skipped, and the next one takes its place.
pub fn chosen_photos(id: Str, offer: Offer, book: Ledger, terms: Terms) -> List<Photo> {
  claim result == due_photos(id, offer, book, terms)

  var photos =
    offer.photos.filter(photo => book.verdict(id, photo.id) is not some(:refused(_) | :not_whole))
  if terms.max_photos is some(limit) { photos.truncate(limit) }
  photos
}
