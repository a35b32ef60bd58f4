// Decides which call to make to a portal next, and records how each one ended. Times are measured
// from the start of this run.
import ./advert { Advert, Photo, Terms }
import ./ledger { Answer, Ledger, Publication, Shown, Withdrawal }
import ./plan { Home, Placement }
import ./rests { Rest, Rests }
import ./swaps

part reconcile

// The calls to one portal at a time. The last is kept for withdrawals, and adverts that take a
// street down, so that they never wait for other homes' slow uploads.
pub const max_calls = 4

pub data Upload { home: Text, photo: Photo }
pub type Job = upload(Upload) | publish(Publication) | withdraw(Withdrawal)

pub fn Job.home(self) -> Str {
  match self {
    :upload(upload) => upload.home
    :publish(publication) => publication.home
    :withdraw(withdrawal) => withdrawal.home
  }
}

pub type Outcome =
  | accepted
  | refused(Text)                // It would be refused again.
  | failed(Text)                 // It had no effect, but may work later.
  | unavailable(Text, Duration)  // The same, for any call to this portal, and for at least so long.
  | not_whole                    // The photo wasn't sent, since its file isn't a whole picture.
  | unknown(Text)                // It may have had its effect, or may yet.

table answer_in(outcome: Outcome) -> Answer {
  :accepted                                      => :accepted
  :refused(reason)                               => :refused(reason)
  :failed(_) or :unavailable(_, _) or :not_whole => :not_done
  :unknown(_)                                    => :unknown
}

pub type Schedule {
  pub readonly terms: Terms,
  pub readonly late_limit: Duration,
  pub readonly book: Ledger,
  pub readonly running: List<Job> = [],
  rests: Rests = Rests.new(),
}
  // Nothing takes the portal over its limit. It can only be over if the limit was lowered.
  claim every method { @book.slots.size <= max(old @book.slots.size, @terms.slots) }
  claim every method { @terms == old @terms and @late_limit == old @late_limit }

  // A publication or a withdrawal holds its slot for as long as it's under way, and nothing else is
  // sent for its home meanwhile, so two calls never race.
  claim every job in @running { job is :upload(_) or @book.has_open_call(job.home()) }
  claim every job in @running {
    job is not :publish(_) or @book.slots.get(job.home())?.is_publishing == true
  }
  claim every j in 0..@running.size {
    every i in 0..j {
      @running[i].home() != @running[j].home()
        or (@running[i] is :upload(_) and @running[j] is :upload(_))
    }
  }

  // Only the end of a call makes a photo count as accepted or an advert as shown, or puts off a
  // withdrawal.
  claim every method except [finish] {
    @book.accepts_no_more_than(old @book)
      and @book.shows_no_more_than(old @book)
      and @rests.withdrawals == old @rests.withdrawals
  }

  // Only the end of a call begins or ends a doubt.
  claim every pub method except [finish] {
    every home: Text { @doubt_began(home) == (old self).doubt_began(home) }
  }

// When the home's last unanswered call was given up on, unless all of its calls have been answered
// or are still under way.
spec fn Schedule.doubt_began(self, home: Str) -> Duration? {
  slot = try @book.slots.get(home)
  is_under_way = any job in @running { job.home() == home and job is not :upload(_) }
  if slot.open_calls > Int(is_under_way) { slot.last_doubt } else { none }
}

// Whether the portal's yes to this call would settle what it shows.
spec fn Job.would_settle(self) -> Bool {
  self is :publish(_) or (self is :withdraw(sent) and sent.is_final)
}

pub fn Schedule.new(terms: Terms, late_limit: Duration, take book: Ledger) -> Schedule {
  Schedule { terms, late_limit, book }
}

pub spec fn calls_for(placement: Placement, job: Job) -> Bool {
  match job {
    :upload(upload) => upload.home == placement.home
      and placement.standing is :needs_photos(photos)
      and photos.has(upload.photo)
    :publish(sent) => sent.home == placement.home
      and placement.standing is :needs_publishing(ad)
      and sent.advert == ad
    :withdraw(sent) => sent.home == placement.home and placement.standing is :left_out(_)
  }
}

spec fn Schedule.can_call(self, now: Duration) -> Bool {
  now >= @rests.portal.until and @running.size < max_calls
}

// Whether the home's withdrawal is neither under way, nor resting after a try.
spec fn Schedule.owes_withdrawal(self, placement: Placement, now: Duration) -> Bool {
  placement.standing is :left_out(_)
    and @book.slots.has(placement.home)
    and now >= (@rests.withdrawals.get(placement.home)?.until else 0s)
    and every job in @running { not (job is :withdraw(sent) and sent.home == placement.home) }
}

spec fn Schedule.may_withdraw(self, placement: Placement, now: Duration) -> Bool {
  @owes_withdrawal(placement, now) and every job in @running { job.home() != placement.home }
}

spec fn Schedule.can_start_other_work(self, placements: [Placement], now: Duration) -> Bool {
  @can_call(now)
    and @running.count(job => job is not :withdraw(_)) < max_calls - 1
    and every placement in placements { not @owes_withdrawal(placement, now) }
}

// Whether the home is neither in doubt, nor resting after a failure.
spec fn Schedule.may_try(self, home: Str, rests: Map<Text, Rest>, now: Duration) -> Bool {
  now >= (rests.get(home)?.until else 0s) and now >= @book.doubt_ends(home, @late_limit)
}

spec fn Schedule.may_publish(self, placement: Placement, now: Duration) -> Bool {
  placement.standing is :needs_publishing(_)
    and @may_try(placement.home, @rests.adverts, now)
    and every job in @running { job.home() != placement.home }
}

spec fn Schedule.may_upload(self, placement: Placement, now: Duration) -> Bool {
  home = placement.home
  placement.standing is :needs_photos(photos)
    and @may_try(home, @rests.uploads, now)
    and (every job in @running { job.home() != home or job is :upload(_) })
    and any photo in photos {
      not @book.has_accepted(home, photo.id) and every job in @running {
        not (job is :upload(other) and other.home == home and other.photo == photo)
      }
    }
}

// Starts the most urgent call that can be made now. The ledger has to be saved before it's sent.
pub fn Schedule.start_next(edit self, placements: [Placement], now: Duration) -> Job? {
  // Other work starts only if each withdrawal that's owed is under way, or resting after a try.
  claim if result is some(:upload(_) | :publish(_)) {
    every owed in placements {
      if owed.standing is :left_out(_) and (old @book).slots.has(owed.home) {
        now < ((old @rests.withdrawals).get(owed.home)?.until else 0s)
          or any other in old @running { other is :withdraw(sent) and sent.home == owed.home }
      }
    }
  }

  // Until its time is up, a home in doubt gets no advert and no photo, and a withdrawal of it
  // doesn't count as the last.
  claim if result is some(job) and (old self).doubt_began(job.home()) is some(began) {
    now >= began + @late_limit or (job is :withdraw(sent) and not sent.is_final)
  }

  claim @running == if result is some(job) { old @running + [job] } else { old @running }
  claim if result is none { identical(self, old self) }

  claim every home: Text {
    @book.slots.has(home)
      == ((old @book).slots.has(home) or (result is some(:publish(sent)) and sent.home == home))
  }

  // Each call is one that the plan asks for.
  claim if result is some(job) {
    any placement in placements { calls_for(placement, job) }
  }

  // If the portal can take a call, a withdrawal that's owed starts, once its home has no other.
  claim if (old self).can_call(now)
      and any owed in placements { (old self).may_withdraw(owed, now) } {
    result is some(:withdraw(_))
  }

  // None goes ahead of one that has been due for longer, so failing ones can't crowd another out.
  claim if result is some(:withdraw(sent)) {
    every owed in placements {
      if (old self).may_withdraw(owed, now) {
        ((old @rests.withdrawals).get(sent.home)?.until else 0s)
          <= ((old @rests.withdrawals).get(owed.home)?.until else 0s)
      }
    }
  }

  // If none is owed, the first advert that's ready starts, and then the first photo.
  claim if (old self).can_start_other_work(placements, now) {
    if placements.find_where(placement => (old self).may_publish(placement, now)) is some(first) {
      result is some(job) and calls_for(placements[first], job)
    } else if placements.find_where(placement => (old self).may_upload(placement, now))
        is some(first) {
      result is some(job) and calls_for(placements[first], job)
    } else {
      result is none
    }
  }

  // Uploads can't use up the call that an advert needs to take a street down.
  claim if (old self).can_call(now)
      and (any other in old @running { other is :upload(_) })
      and (every owed in placements { not (old self).owes_withdrawal(owed, now) })
      and any ready in placements {
        (old self).may_publish(ready, now) and ready.takes_street_down(old @book)
      } {
    result is some(:publish(_))
  }

  if now < @rests.portal.until or @running.size >= max_calls { return none }
  job = if placements.any(placement => @awaits_withdrawal(placement, now)) {
    Job.withdraw(try @begin_withdrawal(placements, now))
  } else if @next_advert(placements, now) is some((home, ad)) {
    publication = @book.begin_publication(home, ad, @terms)
      else panic("the plan only publishes a home that has room and accepted photos")
    Job.publish(publication)
  } else if @has_one_call_left() {
    return none
  } else {
    Job.upload(try @next_upload(placements, now))
  }

  @running.push(job)
  job
}

fn Schedule.withdrawal_due(self, home: Str) -> Duration {
  @rests.withdrawals.get(home)?.until else 0s
}

// Of the withdrawals that can start, the one with the lowest of these goes first, and then the one
// that's first in the plan. It has two parts, so that failing withdrawals take turns:
// 1. When it fell due. That's the start of the run until it's tried, and each failure moves it to
//    the end of a rest, behind all those that were due already.
// 2. Its turn in the ledger, where each try puts it last. A restart loses the rests, and so makes
//    them all due at once, and then this puts the one that was tried longest ago first.
fn Schedule.withdrawal_order(self, home: Str) -> (Duration, Size) {
  (@withdrawal_due(home), @book.slots[home].withdrawal_turn)
}

fn Schedule.awaits_withdrawal(self, placement: Placement, now: Duration) -> Bool {
  placement.standing is :left_out(_)
    and @book.slots.has(placement.home)
    and now >= @withdrawal_due(placement.home)
    and not @running.any(job => job is :withdraw(sent) and sent.home == placement.home)
}

fn Schedule.begin_withdrawal(edit self, placements: [Placement], now: Duration) -> Withdrawal? {
  // A swap is in the ledger before its withdrawal is sent.
  claim if result is some(sent) and not @book.has_given_up(sent.home) {
    any owed in placements {
      owed.home == sent.home and owed.standing is :left_out(reason) and reason is not :replaced
    }
  }

  ready = placements.filter(
    placement => @awaits_withdrawal(placement, now) and not @is_busy(placement.home)
  )
  next = try ready.min_by(placement => @withdrawal_order(placement.home))
  sent = @book.begin_withdrawal(next.home, @late_limit, now)
  if next.standing is :left_out(:replaced) { swaps.begin(edit @book, sent, placements) }
  sent
}

fn Schedule.has_one_call_left(self) -> Bool {
  @running.count(job => job is not :withdraw(_)) >= max_calls - 1
}

fn Schedule.next_advert(self, placements: [Placement], now: Duration) -> (Text, Advert)? {
  claim if result is some((home, ad)) {
    any ready in placements {
      @may_publish(ready, now) and ready.home == home and ready.standing == :needs_publishing(ad)
    }
  }

  claim if not @has_one_call_left() {
    if placements.find_where(placement => @may_publish(placement, now)) is some(first) {
      result is some((home, ad))
        and placements[first].home == home
        and placements[first].standing == :needs_publishing(ad)
    } else {
      result is none
    }
  }

  claim if (any job in @running { job is :upload(_) })
      and any ready in placements { @may_publish(ready, now) and ready.takes_street_down(@book) } {
    result is not none
  }

  is_last_call = @has_one_call_left()
  if is_last_call and not @running.any(job => job is :upload(_)) { return none }

  for placement in placements {
    :needs_publishing(ad) = placement.standing else continue
    if is_last_call and not placement.takes_street_down(@book) { continue }
    home = placement.home
    if @is_rested(home, @rests.adverts, now) and not @is_busy(home) { return (home, ad) }
  }

  none
}

fn Schedule.next_upload(self, placements: [Placement], now: Duration) -> Upload? {
  claim if placements.find_where(placement => @may_upload(placement, now)) is some(first) {
    result is some(upload) and calls_for(placements[first], :upload(upload))
  } else {
    result is none
  }

  for at, Placement { home, standing, .. } in placements {
    invariant every earlier in placements[..at] { not @may_upload(earlier, now) }

    :needs_photos(photos) = standing else continue
    is_changing = @running.any(job => job.home() == home and job is not :upload(_))
    if is_changing or not @is_rested(home, @rests.uploads, now) { continue }
    for photo in photos {
      if @book.has_accepted(home, photo.id) { continue }  // The plan may be older than that.
      upload = Upload { home, photo }
      if not @running.has(:upload(upload)) { return upload }
    }
  }

  none
}

pub fn Schedule.is_idle(self) -> Bool { @running.is_empty() }

fn Schedule.is_busy(self, home: Str) -> Bool { @running.any(job => job.home() == home) }

// A home in doubt has to wait too, or a late call could undo the new one.
fn Schedule.is_rested(self, home: Str, rests: Map<Text, Rest>, now: Duration) -> Bool {
  now >= (rests.get(home)?.until else 0s) and now >= @book.doubt_ends(home, @late_limit)
}

// Returns the uploads and publications under way for homes that shouldn't be on the portal any
// more, and the uploads that are in the way of an advert that takes a street down.
pub fn Schedule.unwanted(self, placements: [Placement]) -> List<Job> {
  claim every job in result { @running.has(job) }
  claim every job in @running {
    result.has(job)
      == (job is not :withdraw(_) and not any placement in placements {
        placement.home == job.home()
          and placement.standing is not :left_out(_)
          and not (job is :upload(_) and placement.takes_street_down(@book))
      })
  }

  @running.filter(job => {
    job is not :withdraw(_) and placements.all(placement => {
      placement.home != job.home()
        or placement.standing is :left_out(_)
        or (job is :upload(_) and placement.takes_street_down(@book))
    })
  })
}

pub fn Schedule.finish(edit self, job: Job, outcome: Outcome, now: Duration, date: Moment) {
  // A change with no clear answer begins a doubt. Only a yes to a call that began after the doubt's
  // time was up can end it.
  claim every home: Text {
    @doubt_began(home)
      == if home != job.home() or job is :upload(_) {
        (old self).doubt_began(home)
      } else if outcome is :unknown(_) {
        now
      } else if outcome is :accepted and job.would_settle() {
        none
      } else {
        (old self).doubt_began(home)
      }
  }

  // A photo is recorded as accepted exactly when its own upload, for that home, was accepted.
  claim every home: Text {
    every id: Text {
      @book.has_accepted(home, id)
        == if job is :upload(sent)
            and sent.home == home
            and sent.photo.id == id
            and outcome is :accepted | :refused(_) | :not_whole {
              outcome is :accepted
            } else {
              (old @book).has_accepted(home, id)
            }
    }
  }

  // An advert is recorded as shown exactly when the portal accepted it.
  claim if job is :publish(sent) and outcome is :accepted {
    @book.confirmed(sent.home)
        == Shown { version: sent.advert.version, price: sent.advert.details.price }
      and every home, slot in @book.slots {
        home == sent.home or slot == (old @book).slots.get(home)
      }
  } else {
    @book.shows_no_more_than(old @book)
  }

  // A withdrawal is put off only by a try of its own: for ten seconds at most if that failed, and
  // otherwise until the home's doubt is over.
  claim every home, rest in @rests.withdrawals {
    rest.until == (old @rests.withdrawals).get(home)?.until
      or (job is :withdraw(sent)
        and sent.home == home
        and rest.until
          <= if outcome is :accepted {
            @book.doubt_ends(home, @late_limit)
          } else {
            max(now + 10s, 0s)
          })
  }

  // However a withdrawal fails, it goes behind those that were due already.
  claim if job is :withdraw(sent) and outcome is not :accepted {
    @rests.withdrawals.get(sent.home) is some(rest) and rest.until >= now
  }

  // A slot is freed only by a yes to its last withdrawal, or a no to its only publication.
  claim every home, was in (old @book).slots {
    @book.slots.has(home)
      or (job.home() == home and match job {
        :withdraw(sent) => sent.is_final and outcome is :accepted
        :publish(_) => outcome is :refused(_) | :failed(_) | :unavailable(_, _) | :not_whole
          and was.shown is none
          and was.open_calls == 1
        :upload(_) => false
      })
  }

  // An advert gets one try at taking a street down, unless the whole portal is pausing.
  claim if job is :publish(sent) and @book.may_show_street(sent.home) {
    @book.has_hiding_failed(sent.home)
      == ((old @book).has_hiding_failed(sent.home)
        or (sent.advert.details.street is none and outcome is :failed(_) | :unknown(_)))
  }

  _ = @running.remove(@running.find(job) else panic("only a running job finishes"))
  record_outcome(edit @book, job, outcome, now, date)
  if is_failed_hiding(job, outcome) { _ = @book.fail_hiding(job.home()) }
  @rests.after_call(job, outcome, now, @book.doubt_ends(job.home(), @late_limit))
}

fn record_outcome(edit book: Ledger, job: Job, outcome: Outcome, now: Duration, date: Moment) {
  match job {
    :upload(Upload { home, photo }) => match outcome {
      :accepted => book.record_photo(home, photo.id, :accepted)
      :refused(reason) => book.record_photo(home, photo.id, :refused(reason))
      :not_whole => book.record_photo(home, photo.id, :not_whole)
      :failed(_) | :unavailable(_, _) | :unknown(_) => {}
    }
    :publish(sent) => book.finish_publication(sent, answer_in(outcome), now, date)
    :withdraw(sent) => book.finish_withdrawal(sent, answer_in(outcome), now)
  }
}

// Whether an advert without the street has had its one try. A pause of the portal doesn't count.
fn is_failed_hiding(job: Job, outcome: Outcome) -> Bool {
  job is :publish(sent)
    and sent.advert.details.street is none
    and outcome is :failed(_) | :unknown(_)
}
