// What one portal has confirmed, and which of its slots are taken.
//
// A call that got no clear answer may still take effect until the portal's `late_limit` has passed,
// even after a later call. Until then the home is *in doubt*: it keeps its slot, it isn't published
// again, and a withdrawal of it has to be repeated afterward.
//
// Those times are measured from the start of this run, so a wrong date can't free a slot.
import json { Json }
import ./advert { Advert, Terms }
import ./listing { Essentials }

pub type Answer = accepted | refused(Text) | not_done | unknown

pub data Shown { version: Text, price: Int }

// How long a home has been in its present slot.
pub type Stay =
  | not_begun      // The portal has never confirmed it there.
  | since(Moment)  // when the portal first did
  | over           // Its record is from before stays were kept.

pub type Slot {
  pub readonly shown: Shown? = none,  // what the portal last confirmed
  pub readonly open_calls: Size = 0,  // the calls since then whose effect isn't known
  // When the last of those was given up on. It isn't saved, so after a restart it's the start of
  // the run, which is later than any call of the run before.
  pub readonly last_doubt: Duration = 0s,
  // Whether one of those is an advert that's still under way. That doesn't outlast the run either.
  pub readonly is_publishing: Bool = false,
  // Whether its latest advert was refused, unless the listing has gone back to the one that's
  // shown.
  pub readonly is_change_refused: Bool = false,
  // When a worker first saw that the listing's essentials can't be read, unless they have been
  // since.
  pub readonly unreadable_since: Moment? = none,
  pub readonly was_hidden: Bool = false,  // the last `is_hidden` that a worker could read
  // Whether an advert with the street may be up, or may yet land. An older record doesn't say.
  pub readonly may_show_street: Bool = true,
  // Whether the advert that would take that street down has failed, or has had to wait out a doubt.
  pub readonly has_hiding_failed: Bool = false,
  pub readonly stay: Stay = :over,
  // Whether a swap that counts on this home's going may have reached the portal.
  pub readonly is_given_up: Bool = false,
  // Each try at withdrawing it puts this past every other home's. See `Schedule.withdrawal_order`.
  pub readonly withdrawal_turn: Size = 0,
}

// A file that isn't a whole picture is never sent, so that verdict isn't the portal's.
pub type Verdict = accepted | refused(Text) | not_whole

pub data Refusal { version: Text, reason: Text }

// Each map's key is a home's id.
pub type Ledger {
  pub readonly slots: Map<Text, Slot> = Map(),
  pub readonly photos: Map<Text, Map<Text, Verdict>> = Map(),
  pub readonly refusals: Map<Text, Refusal> = Map(),
  // The newcomers whose swaps have begun, until they go live.
  pub readonly successors: Set<Text> = Set(),
}
  // There's no other way to take a slot, or to free one.
  claim every method except [begin_publication, finish_publication, finish_withdrawal] {
    every home: Text { @slots.has(home) == (old @slots).has(home) }
  }

  // Nor is there another way for an advert to be recorded as shown.
  claim every method except [finish_publication] { @shows_no_more_than(old self) }

  // Nor for a photo to count as accepted.
  claim every method except [record_photo] { @accepts_no_more_than(old self) }

  // No call starts a home's grace again.
  claim every method except [note_listing] {
    every home, slot in @slots {
      slot.unreadable_since == (old @slots).get(home)?.unreadable_since
    }
  }

  // Nor does one forget that its address is hidden.
  claim every method except [note_listing] {
    every home, slot in @slots {
      slot.was_hidden == ((old @slots).get(home)?.was_hidden else false)
    }
  }

  // Short of freeing its slot, there's no other way for a street to count as taken down.
  claim every method except [begin_publication, finish_publication, mark_if_streetless] {
    every home, slot in @slots { slot.may_show_street == (old self).may_show_street(home) }
  }

  // No call gives that advert another try.
  claim every method except [note_listing, fail_hiding] {
    every home, slot in @slots { slot.has_hiding_failed == (old self).has_hiding_failed(home) }
  }

  // A home that takes a slot has all of its stay ahead of it, and only an advert's answer begins
  // it.
  claim every method except [finish_publication] {
    every home, slot in @slots { slot.stay == ((old @slots).get(home)?.stay else :not_begun) }
  }

pub Slot is Json { skip last_doubt, is_publishing }

pub Ledger is Json {
  version = 2
  successors as "newcomers"
  fn upgrade(take old: LedgerV1) -> Ledger {
    var LedgerV1 { slots, photos, refusals } = take old
    for _, edit verdicts in photos {
      for _, edit verdict in verdicts {
        if verdict == :refused("it isn't a whole JPEG or PNG file") { verdict = :not_whole }
      }
    }

    Ledger { slots, photos, refusals }
  }
}

// In this version, a file that isn't a whole picture was recorded as a refusal.
data LedgerV1 {
  slots: Map<Text, Slot> = Map(),
  photos: Map<Text, Map<Text, Verdict>> = Map(),
  refusals: Map<Text, Refusal> = Map(),
}

pub LedgerV1 is Json

pub fn Ledger.new() -> Ledger { Ledger {} }

// Leave to send one advert. Only `begin_publication` gives it.
pub type Publication {
  pub readonly home: Text,
  pub readonly advert: Advert,
  pub readonly replaces_street: Bool,  // whether the portal may have been showing the street before
}

pub type Withdrawal {
  pub readonly home: Text,
  pub readonly is_final: Bool,      // No earlier call can take effect after this one.
  pub readonly was_given_up: Bool,  // whether its slot was, before this call
}

pub fn Ledger.verdict(self, home: Str, photo_id: Str) -> read Verdict? {
  (try @photos.get(home)).get(photo_id)
}

pub fn Ledger.has_accepted(self, home: Str, photo_id: Str) -> Bool {
  claim result
    == (@photos.get(home) is some(verdicts) and verdicts.get(photo_id) is some(:accepted))

  @verdict(home, photo_id) is some(:accepted)
}

pub spec fn Ledger.accepts_no_more_than(self, earlier: Ledger) -> Bool {
  every home: Text {
    every id: Text {
      not @has_accepted(home, id) or earlier.has_accepted(home, id)
    }
  }
}

pub spec fn Ledger.shows_no_more_than(self, earlier: Ledger) -> Bool {
  every home, slot in @slots {
    slot.shown is none or slot.shown == earlier.slots.get(home)?.shown
  }
}

// Returns what the portal shows, if that's certain.
pub fn Ledger.confirmed(self, home: Str) -> read Shown? {
  claim result == if @has_open_call(home) { none } else { @slots.get(home)?.shown }

  slot = try @slots.get(home)
  if slot.open_calls == 0 { slot.shown } else { none }
}

// Whether the home can be left as it is while its listing has a mistake. If an advert is under way,
// the portal's answer will decide that.
pub fn Ledger.can_hold(self, home: Str) -> Bool {
  slot = @slots.get(home) else return false
  slot.is_publishing or (@confirmed(home) is not none and not slot.is_change_refused)
}

pub fn Ledger.may_show_street(self, home: Str) -> Bool {
  @slots.get(home) is some(slot) and slot.may_show_street
}

pub fn Ledger.has_hiding_failed(self, home: Str) -> Bool {
  @slots.get(home) is some(slot) and slot.has_hiding_failed
}

pub fn Ledger.has_given_up(self, home: Str) -> Bool {
  @slots.get(home) is some(slot) and slot.is_given_up
}

pub fn Ledger.has_stayed(self, home: Str, seconds: Size, date: Moment) -> Bool {
  slot = @slots.get(home) else return false
  match slot.stay {
    :not_begun => false
    :since(began) => date - min(began, date) >= Duration.from_seconds(seconds)
    :over => true
  }
}

// Whether the home has a slot, with a call whose effect isn't known.
pub spec fn Ledger.has_open_call(self, home: Str) -> Bool {
  @slots.get(home) is some(slot) and slot.open_calls > 0
}

// Returns the time after which none of the home's unanswered calls can take effect.
pub fn Ledger.doubt_ends(self, home: Str, late_limit: Duration) -> Duration {
  claim result == if @has_open_call(home) { @slots[home].last_doubt + late_limit } else { 0s }

  if @slots.get(home) is some(slot) and slot.open_calls > 0 {
    slot.last_doubt + late_limit
  } else {
    0s
  }
}

// Keeps what a later run has to know of the home's listing. Returns whether that changed.
pub fn Ledger.note_listing(edit self, home: Str, essentials: Essentials, date: Moment) -> Bool {
  // Only reading both fields ends the count, and nothing moves its start later.
  claim if (old @slots).get(home) is some(was) {
    @slots[home].unreadable_since
      == if essentials.has_status and essentials.is_hidden is not none {
        none
      } else if was.unreadable_since is some(since) and since <= date {
        since
      } else {
        date
      }
  }

  claim if (old @slots).get(home) is some(was) {
    @slots[home].was_hidden
      == (essentials.is_hidden == true or (was.was_hidden and essentials.is_hidden != false))
  }

  claim @has_hiding_failed(home)
    == ((old self).has_hiding_failed(home) and essentials.is_hidden != false)

  claim result == (@slots.get(home) != (old @slots).get(home))

  edit slot = @slots.get(home) else return false
  was = copy slot

  // A start that's in the future means that the date has been set back.
  since = min(slot.unreadable_since else date, date)
  slot.unreadable_since = if essentials.are_readable() { none } else { since }
  slot.was_hidden = essentials.is_hidden else slot.was_hidden
  if essentials.is_hidden == false { slot.has_hiding_failed = false }
  slot != was
}

// Gives up on taking the home's street down with an advert, if it may be up. Returns whether that's
// news.
pub fn Ledger.fail_hiding(edit self, home: Str) -> Bool {
  claim every id: Text {
    @has_hiding_failed(id)
      == ((old self).has_hiding_failed(id) or (id == home and @may_show_street(id)))
  }

  @may_show_street(home) and not replace(edit @slots[home].has_hiding_failed, true)
}

// An older record's advert is known to have no street if it's this one, which has none. Returns
// whether that's news.
pub fn Ledger.mark_if_streetless(edit self, home: Str, ad: Advert) -> Bool {
  claim every id: Text {
    @may_show_street(id) == ((old self).may_show_street(id) and not (result and id == home))
  }

  claim if result {
    ad.details.street is none and @confirmed(home)?.version == ad.version
  }

  if ad.details.street is not none or @confirmed(home)?.version != ad.version { return false }
  replace(edit @slots[home].may_show_street, false)
}

// A refused change has been taken back if the listing's advert is the one that's shown. Returns
// whether that's news.
pub fn Ledger.take_back_refused_change(edit self, home: Str, version: Str) -> Bool {
  @confirmed(home)?.version == version and replace(edit @slots[home].is_change_refused, false)
}

pub fn Ledger.record_photo(edit self, home: Str, photo_id: Str, take verdict: Verdict) {
  @photos.get_or_insert(home, Map()).put(photo_id, verdict)
}

// Takes a slot for the advert, unless there's none or its photos aren't ready.
pub fn Ledger.begin_publication(
  edit self,
  home: Str,
  take ad: Advert,
  terms: Terms,
) -> Publication? {
  // The slot is taken before anything is sent, and only if there's room.
  claim @slots.size <= max(old @slots.size, terms.slots)
  claim if result is some(granted) {
    granted.home == home and @slots.get(home) is some(taken) and taken.open_calls > 0
  }

  claim every other: Text {
    other == home or @slots.get(other) == (old @slots).get(other)
  }

  // The portal has accepted every photo in the advert, and there are enough of them.
  claim if result is some(granted) {
    granted.advert == old ad
      and granted.advert.photo_ids.size >= terms.min_photos
      and every id in granted.advert.photo_ids { (old self).has_accepted(home, id) }
  }

  // A street counts as shown from the moment that it may be sent.
  claim if result is some(granted) {
    granted.replaces_street == (old self).may_show_street(home)
      and @may_show_street(home) == (granted.replaces_street or (old ad).details.street is not none)
  } else {
    identical(self, old self)
  }

  // Nothing else is turned down.
  claim if result is none {
    (not (old @slots).has(home) and old @slots.size >= terms.slots)
      or (old ad).photo_ids.size < terms.min_photos
      or any id in (old ad).photo_ids { not (old self).has_accepted(home, id) }
  }

  if not @slots.has(home) and @slots.size >= terms.slots { return none }
  if ad.photo_ids.size < terms.min_photos { return none }
  if not ad.photo_ids.all(id => @has_accepted(home, id)) { return none }

  replaces_street = @may_show_street(home)
  edit slot = @slots.get_or_insert(home, Slot { stay: :not_begun })
  slot.open_calls += 1
  slot.is_publishing = true
  slot.may_show_street = replaces_street or ad.details.street is not none
  @forget_accepted_photos(home, ad.photo_ids)
  Publication { home, advert: ad, replaces_street }
}

pub fn Ledger.finish_publication(
  edit self,
  sent: Publication,
  answer: Answer,
  now: Duration,
  date: Moment,
) {
  // The slot is given back only if this was the home's one call, and it had no effect.
  claim @slots.size <= old @slots.size
  claim every other: Text {
    other == sent.home or @slots.get(other) == (old @slots).get(other)
  }

  claim if (old @slots).get(sent.home) is some(was) and not @slots.has(sent.home) {
    answer is :refused(_) | :not_done and was.shown is none and was.open_calls == 1
  }

  // A call with no answer stays open, and its doubt starts now.
  claim if answer is :unknown and (old @slots).get(sent.home) is some(was) {
    @slots.get(sent.home) is some(kept)
      and kept.open_calls == was.open_calls
      and kept.last_doubt == now
  }

  // Only the portal's yes to an advert without the street takes an earlier street down.
  claim if @slots.has(sent.home) {
    @may_show_street(sent.home) == match answer {
      :accepted => sent.advert.details.street is not none
      :unknown => (old self).may_show_street(sent.home)
      :refused(_) | :not_done => sent.replaces_street
    }
  }

  claim if @slots.get(sent.home) is some(kept) {
    not kept.is_publishing and kept.is_change_refused == (answer is :refused(_))
  }

  // A stay begins with the portal's first yes, and no later one moves it.
  claim if @slots.get(sent.home) is some(kept) and (old @slots).get(sent.home) is some(was) {
    kept.stay
      == if answer is :accepted and was.stay is :not_begun { :since(date) } else { was.stay }
  }

  Publication { home, advert: ad, replaces_street } = sent
  edit slot = @slots.get(home) else panic("a publication has a slot")
  slot.is_publishing = false
  slot.is_change_refused = answer is :refused(_)
  match answer {
    :accepted => slot = Slot {
      ..slot,
      shown: Shown { version: ad.version, price: ad.details.price },
      open_calls: 0,
      last_doubt: 0s,
      may_show_street: ad.details.street is not none,
      stay: if slot.stay is :not_begun { :since(date) } else { slot.stay },
      is_given_up: false,
    }
    :unknown => slot.last_doubt = now
    :refused(_) | :not_done => {
      slot.open_calls -= 1
      slot.may_show_street = replaces_street
      if slot.open_calls == 0 and slot.shown is none { @slots.swap_remove(home) }
    }
  }

  if answer is :refused(reason) { @refusals[home] = Refusal { version: ad.version, reason } }
  if answer is :accepted { @refusals.swap_remove(home) }
  if answer is :accepted | :refused(_) { @successors.swap_remove(home) }
}

pub fn Ledger.begin_withdrawal(
  edit self,
  home: Str,
  late_limit: Duration,
  now: Duration,
) -> Withdrawal {
  claim result.home == home and @slots.size == old @slots.size
  claim result.was_given_up == (old self).has_given_up(home)
  claim if result.is_final and (old @slots).get(home) is some(was) {
    was.open_calls == 0 or now >= was.last_doubt + late_limit
  }

  is_final = now >= @doubt_ends(home, late_limit)
  last_turn = @slots.map((_, other) => other.withdrawal_turn).max() else 0
  edit slot = @slots.get(home) else panic("only a home that has a slot is withdrawn")
  slot.withdrawal_turn = last_turn + 1
  slot.open_calls += 1
  @forget_accepted_photos(home, [])
  Withdrawal { home, is_final, was_given_up: @has_given_up(home) }
}

pub fn Ledger.give_up_slots(edit self, homes: [Text]) {
  claim @slots.size == old @slots.size
  claim every home, was in old @slots {
    @slots.get(home) == Slot { ..was, is_given_up: was.is_given_up or homes.has(home) }
  }

  for home, edit slot in @slots {
    if homes.has(home) { slot.is_given_up = true }
  }
}

pub fn Ledger.add_successors(edit self, homes: [Text]) { @successors.extend(homes) }

pub fn Ledger.forget_successors(edit self, homes: [Text]) {
  @successors.retain(id => not homes.has(id))
}

pub fn Ledger.finish_withdrawal(edit self, sent: Withdrawal, answer: Answer, now: Duration) {
  // The slot is freed exactly when the portal confirms a withdrawal that nothing can undo.
  claim @slots.has(sent.home) == not (answer is :accepted and sent.is_final)
  claim @slots.size <= old @slots.size
  claim every other: Text {
    other == sent.home or @slots.get(other) == (old @slots).get(other)
  }

  claim if answer is :accepted { @slots.get(sent.home)?.shown is none }

  // A swap is called off only if none of its withdrawals can have had an effect.
  claim if @slots.has(sent.home) {
    @has_given_up(sent.home) == match answer {
      :accepted | :unknown => (old self).has_given_up(sent.home)
      :refused(_) | :not_done => sent.was_given_up
    }
  }

  edit slot = @slots.get(sent.home) else panic("a withdrawal has a slot")
  if answer is :refused(_) | :not_done { slot.is_given_up = sent.was_given_up }
  if answer is :unknown { slot.last_doubt = now } else { slot.open_calls -= 1 }
  if answer is :accepted {
    slot.shown = none
    if sent.is_final { @slots.swap_remove(sent.home) }
  }
}

// A portal may delete the photos that its advert no longer uses, even if its answer never comes.
fn Ledger.forget_accepted_photos(edit self, home: Str, still_used: [Text]) {
  if edit @photos.get(home) is some(verdicts) {
    verdicts.retain((id, verdict) => verdict is not :accepted or still_used.has(id))
  }
}

// Drops what's known of the photos and refusals of homes that have left the market. Returns whether
// there was anything to drop.
pub fn Ledger.forget_unlisted(edit self, is_listed: fn(Str) -> Bool) -> Bool {
  if @photos.all((home, _) => is_listed(home)) and @refusals.all((home, _) => is_listed(home)) {
    return false
  }

  @photos.retain((home, _) => is_listed(home))
  @refusals.retain((home, _) => is_listed(home))
  true
}
