// How long a portal, and each home there, has to wait before its next try. Times are measured from
// the start of this run, and none of this is saved.
import backoff
import ./ledger { Withdrawal }
import ./schedule { Job, Outcome }

const first_retry = 1s
const longest_urgent_retry = 10s
const longest_retry = 5m

// A wait before the next try.
pub type Rest { failures: Int = 0, pub readonly until: Duration = 0s }

fn Rest.lengthen(edit self, now: Duration, longest: Duration, at_least: Duration = 0s) {
  claim if longest >= 0s or at_least >= 0s { @until >= now }

  @failures += 1
  @until = max(@until, now + max(backoff.delay_after(@failures, first_retry, longest), at_least))
}

// Each map's key is a home's id. They're apart so that a withdrawal or an advert doesn't inherit
// the wait of a failing upload.
pub type Rests {
  pub readonly portal: Rest = Rest {},
  pub readonly withdrawals: Map<Text, Rest> = Map(),
  pub readonly adverts: Map<Text, Rest> = Map(),
  pub readonly uploads: Map<Text, Rest> = Map(),
}

pub fn Rests.new() -> Rests { Rests {} }

// `doubt_ends` is the time after which none of the home's unanswered calls can take effect.
pub fn Rests.after_call(
  edit self,
  job: Job,
  outcome: Outcome,
  now: Duration,
  doubt_ends: Duration,
) {
  if outcome is :unavailable(_, wait) {
    @portal.lengthen(now, longest_urgent_retry, wait)
  } else {
    @portal.failures = 0
  }

  match job {
    :upload(sent) => back_off_if_failed(edit @uploads, sent.home, outcome, now)
    :publish(sent) => back_off_if_failed(edit @adverts, sent.home, outcome, now)
    :withdraw(sent) => @after_withdrawal(sent, outcome, now, doubt_ends)
  }
}

fn back_off_if_failed(edit rests: Map<Text, Rest>, home: Str, outcome: Outcome, now: Duration) {
  match outcome {
    :accepted | :refused(_) | :not_whole => rests.swap_remove(home)
    :failed(_) | :unknown(_) => rests.get_or_insert(home, Rest {}).lengthen(now, longest_retry)
    :unavailable(_, _) => {}  // The whole portal rests instead.
  }
}

fn Rests.after_withdrawal(
  edit self,
  sent: Withdrawal,
  outcome: Outcome,
  now: Duration,
  doubt_ends: Duration,
) {
  home = sent.home
  match outcome {
    :accepted if sent.is_final => {
      @withdrawals.swap_remove(home)
      @adverts.swap_remove(home)
      @uploads.swap_remove(home)
    }
    // It has to be repeated once no late call can undo it.
    :accepted => @withdrawals[home] = Rest { until: doubt_ends }
    // It loses its turn, but is due again by the time that any other work can start.
    :unavailable(_, _) => {
      due = min(@portal.until, now + longest_urgent_retry)
      @withdrawals.get_or_insert(home, Rest {}).until = due
    }
    :refused(_) | :failed(_) | :not_whole | :unknown(_) =>
      @withdrawals.get_or_insert(home, Rest {}).lengthen(now, longest_urgent_retry)
  }
}

pub fn Rests.end_for_advert(edit self, home: Str) { @adverts.swap_remove(home) }

// A withdrawal keeps its rest, since a home that has left the market still has to go.
pub fn Rests.forget_unlisted(edit self, is_listed: fn(Str) -> Bool) {
  @adverts.retain((home, _) => is_listed(home))
  @uploads.retain((home, _) => is_listed(home))
}
