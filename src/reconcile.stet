// Brings a portal's ledger up to date with the listings. Each function here that edits the ledger
// returns whether it changed, and so has to be saved.
part of schedule

// The worker does this as it starts, and after each look at the listings. The order matters:
// whether a swap has lapsed depends on which homes the first two steps leave due for withdrawal.
pub fn Schedule.reconcile(edit self, homes: [Home], now: Duration, date: Moment) -> Bool {
  proved require plan.is_ranked(homes)
  claim every home in homes { is_counted(home, old @book, @book, date) }

  has_noted = @note_listings(homes, date)
  has_given_up = @give_up_delayed_hidings(homes, now)
  has_ended_swaps = @end_lapsed_swaps(homes, date)
  has_noted or has_given_up or has_ended_swaps
}

// If the home has a slot and its essentials can't be read, its grace has begun, and not afresh.
pub spec fn is_counted(home: Home, earlier: Ledger, book: Ledger, date: Moment) -> Bool {
  was = earlier.slots.get(home.id) else return true
  home.essentials.are_readable()
    or book.slots.get(home.id)?.unreadable_since == min(was.unreadable_since else date, date)
}

fn Schedule.note_listings(edit self, homes: [Home], date: Moment) -> Bool {
  proved require plan.is_ranked(homes)
  claim every home in homes { is_counted(home, old @book, @book, date) }

  var has_changed = false
  for at, home in homes {
    invariant every later in at..homes.size {
      @book.slots.get(homes[later].id) == (old @book).slots.get(homes[later].id)
    }

    invariant every done in 0..at { is_counted(homes[done], old @book, @book, date) }

    if @note_listing(home, date) { has_changed = true }
  }

  has_changed
}

fn Schedule.note_listing(edit self, home: Home, date: Moment) -> Bool {
  // The advert that takes a street down doesn't inherit the wait of one that showed it.
  if home.essentials.is_hidden == true and @book.slots.get(home.id) is some(slot) {
    if slot.may_show_street and not slot.was_hidden { @rests.end_for_advert(home.id) }
  }

  is_taken_back = @book.slots.get(home.id)?.is_change_refused == true
    and home.source is :offered(offer)
    and @book.take_back_refused_change(
      home.id,
      offer.version(plan.chosen_photos(home.id, offer, @book, @terms)),
    )
  @book.note_listing(home.id, home.essentials, date) or is_taken_back
}

// Gives up on each advert that would have to wait out a doubt to take a street down, so that its
// home is withdrawn instead.
pub fn Schedule.give_up_delayed_hidings(edit self, homes: [Home], now: Duration) -> Bool {
  claim every home in homes {
    if home.is_settled
        and home.source is :offered(offer)
        and offer.details.street is none
        and @book.may_show_street(home.id)
        and @doubt_began(home.id) is some(began) {
      now >= began + @late_limit or @book.has_hiding_failed(home.id)
    }
  }

  var has_changed = false
  for home in homes {
    :offered(offer) = home.source else continue
    if home.is_settled and offer.details.street is none and @is_in_doubt(home.id, now) {
      if @book.fail_hiding(home.id) { has_changed = true }
    }
  }

  has_changed
}

// A call that's under way is open too, but may yet be answered.
fn Schedule.is_in_doubt(self, home: Str, now: Duration) -> Bool {
  claim result == (@doubt_began(home) is some(began) and now < began + @late_limit)

  slot = @book.slots.get(home) else return false
  is_under_way = @running.any(job => job.home() == home and job is not :upload(_))
  slot.open_calls > Int(is_under_way) and now < @book.doubt_ends(home, @late_limit)
}

fn Schedule.end_lapsed_swaps(edit self, homes: [Home], date: Moment) -> Bool {
  lapsed = swaps.lapsed_successors(homes, @book, @terms, date)
  @book.forget_successors(lapsed)
  not lapsed.is_empty()
}

// Drops what's remembered of homes that have left the market. Their slots still count.
pub fn Schedule.forget_unlisted(edit self, is_listed: fn(Str) -> Bool) -> Bool {
  @rests.forget_unlisted(is_listed)
  @book.forget_unlisted(is_listed)
}

// An older record doesn't say whether its adverts show their streets. This marks those that the
// listings show to have none.
pub fn Schedule.mark_streetless_adverts(edit self, homes: [Home]) -> Bool {
  var has_changed = false
  for home in homes {
    :offered(offer) = home.source else continue
    if not @book.may_show_street(home.id) { continue }

    ad = offer.advert(plan.chosen_photos(home.id, offer, @book, @terms))
    if @book.mark_if_streetless(home.id, ad) { has_changed = true }
  }

  has_changed
}
