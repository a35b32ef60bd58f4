// The loop that owns all the state: it scans, plans, saves, and then hands jobs to the couriers.
import io
import tasks
import ./api { Api }
import ./catalog { Catalog }
import ./config { Portal }
import ./couriers { Order, Report }
import ./entitlement { awaits_whole_photos }
import ./ledger { Ledger }
import ./picture
import ./plan { Home, Mistake, Placement }
import ./saved { PortalState, Tenure }
import ./schedule { Job, Outcome, Schedule, is_counted }

const scan_interval = 1s

pub type Until = stopped | caught_up

// How things stand when a worker ends.
pub data Summary {
  is_caught_up: Bool,                    // whether no portal needs a call
  mistakes: Map<Text, Mistake> = Map(),  // what agents have to mend, for each home
}

// The work for one portal.
type Desk {
  name: Text,
  schedule: Schedule,
  outage: Text?,
  troubles: Map<Text, Text>,
  date: Moment = Moment.epoch(),  // when the listings were last looked at
  pending: List<Placement> = [],  // the part of the latest plan that needs calls
  news: News = :anything,
  is_saved: Bool = true,
}

// What has happened since a desk last started jobs.
type News = nothing | accepted_photos | anything

// A plan that may be used again still follows the listings, and an empty one has missed nothing.
spec fn Desk.is_up_to_date(self, homes: [Home]) -> Bool {
  (@news is :anything or plan.follows_listings(@pending, homes, @schedule.book))
    and (not @is_done() or @needs_no_calls(homes))
}

// Whether a fresh plan would find nothing to upload, publish or withdraw.
spec fn Desk.needs_no_calls(self, homes: [Home]) -> Bool {
  plan.is_ranked(homes)
    and every placement in plan.place(homes, @schedule.book, @schedule.terms, @date) {
      not placement.needs_calls(@schedule.book)
    }
}

type Worker {
  tenure: Tenure,
  began: MonotonicTime,
  catalog: Catalog,
  desks: List<Desk>,
  next_scan: Duration = scan_interval,
  is_scan_failing: Bool = false,
}
  claim every desk in @desks { desk.is_up_to_date(@catalog.homes) }

// It ends early if it's canceled, and fails if it can't save, since it mustn't send what it might
// forget. It also fails if it loses its lock.
pub fn run(agency: Path, portals: [Portal], apis: [Api], until: Until) -> Summary {
  claim if succeeds and result.is_caught_up {
    last Worker.is_caught_up returned true and last Worker.mistakes returned result.mistakes
  }

  var (_lock, worker) = start(agency, portals) catch e {
    if tasks.is_canceled() { return Summary { is_caught_up: false } }
    fail e
  }

  tenure = copy worker.tenure
  tasks.cancel_when(() => worker.work(until), () => couriers.run(tenure, apis)) catch e {
    if not tasks.is_canceled() { fail e }
  }

  as_cleanup(() => worker.save_changes())
  Summary { is_caught_up: worker.is_caught_up(), mistakes: worker.mistakes() }
}

fn start(agency: Path, portals: [Portal]) -> (io.Lock, Worker) {
  (lock, tenure) = saved.lock(agency)
  saved.check_none_abandoned(agency, portals.map(portal => portal.name))

  // The clock starts after the lock is taken, so every call of an earlier run came before it.
  began = Clock.monotonic()
  var desks = List<Desk>()
  for portal in portals { desks.push(open_desk(agency, portal)) }

  listings = Catalog.open(agency, desks.flat_map(desk => desk.schedule.book.successors.keys()))
  for edit desk in desks { desk.reconcile(listings, :first, 0s, Clock.now()) }

  (lock, Worker { tenure, began, catalog: listings, desks })
}

fn open_desk(agency: Path, portal: Portal) -> Desk {
  claim if succeeds {
    result.name == portal.name
      and result.news is :anything
      and result.schedule.terms == portal.terms.value
      and result.schedule.late_limit == Duration.from_seconds(portal.late_seconds)
  }

  claim if succeeds {
    last saved.load(agency, portal.name) returned state
      and identical(result.schedule.book, state.ledger)
  }

  late_limit = Duration.from_seconds(portal.late_seconds)
  PortalState { ledger, outage, troubles } = saved.load(agency, portal.name)
  Desk {
    name: portal.name,
    schedule: Schedule.new(portal.terms.value, late_limit, ledger),
    outage,
    troubles,
  }
}

fn Worker.now(self) -> Duration { Clock.monotonic() - @began }

fn Worker.work(edit self, until: Until) {
  claim before Worker.record(_, report) {
    last couriers.wait_for_reports returned reports and reports.has(report)
  }

  // What's seen in the listings is saved at once, or a worker that's soon killed would count no
  // grace.
  @save_changes()
  while not tasks.is_canceled() {
    for position in 0..@desks.size {
      now = @now()
      @desks[position].advance(@tenure, position, @catalog.homes, now)
    }

    if until is :caught_up and @is_caught_up() { return }
    for report in couriers.wait_for_reports(@next_scan - @now()) { @record(report) }

    if @now() >= @next_scan and not tasks.is_canceled() {
      @scan()
      @save_changes()
      @next_scan = @now() + scan_interval
    }
  }
}

fn Worker.record(edit self, report: Report) {
  // The outcome goes to its own portal's schedule, with the time that it came in.
  claim before Schedule.finish(schedule, job, outcome, now, date) {
    (old @desks).get(report.order.portal) is some(desk)
      and identical(schedule, desk.schedule)
      and job == report.order.job
      and outcome == report.outcome
      and Worker.now returned now
      and Clock.now returned date
  }

  claim Schedule.finish.calls.size == 1

  now = @now()
  @desks[report.order.portal].finish(report.order.job, report.outcome, now, Clock.now())
}

fn Worker.is_caught_up(self) -> Bool {
  // Wherever the worker was stopped, it never calls a portal current that has work left.
  claim if result {
    every desk in @desks { desk.needs_no_calls(@catalog.homes) }
  }

  not @is_scan_failing
    and @catalog.homes.all(home => home.is_settled)
    and @desks.all(desk => desk.is_done())
}

fn Worker.mistakes(self) -> Map<Text, Mistake> {
  claim every home in @catalog.homes {
    if home.source is :unavailable(:unreadable(_)) { result.has(home.id) }
  }

  claim every desk in @desks {
    every home in @catalog.homes {
      if awaits_whole_photos(home, desk.schedule.book, desk.schedule.terms) { result.has(home.id) }
    }
  }

  var mistakes = @catalog.mistakes()
  for desk in @desks { desk.add_photo_mistakes(@catalog.homes, edit mistakes) }

  mistakes
}

fn Desk.add_photo_mistakes(self, homes: [Home], edit mistakes: Map<Text, Mistake>) {
  claim every id, _ in old mistakes { mistakes.has(id) }
  claim every home in homes {
    if awaits_whole_photos(home, @schedule.book, @schedule.terms) { mistakes.has(home.id) }
  }

  for home in homes {
    mistake = plan.photo_mistake(home, @schedule.book, @schedule.terms) else continue
    mistakes[home.id] = mistake
  }
}

// An empty plan says nothing if there's been news since it was made.
fn Desk.is_done(self) -> Bool {
  @news is :nothing and @pending.is_empty() and @schedule.is_idle()
}

fn Worker.scan(edit self) {
  claim every desk in @desks { desk.news is :anything }

  @read_listings()

  scan: Scan = if @is_scan_failing { :failed } else { :later }
  date = Clock.now()
  now = @now()
  for edit desk in @desks { desk.reconcile(@catalog, scan, now, date) }
}

fn Worker.read_listings(edit self) {
  claim every desk in @desks { desk.news is :anything }

  now = @now()
  for edit desk in @desks { desk.news = :anything }

  @catalog.scan(now) catch e {
    if not @is_scan_failing { Log.line("edits can't be seen for now: {e}") }
    @is_scan_failing = true
    return
  }

  @is_scan_failing = false
}

fn Worker.save_changes(edit self) {
  for edit desk in @desks {
    if not desk.is_saved { desk.save(@tenure) }
  }

  // Even an idle worker stops once its lock is gone, though not for a disk that fails to answer.
  @tenure.check() catch io.Error(_) {}
}

// The worker's latest look at the listings.
type Scan = first | later | failed

// Brings the portal's record up to date with the listings.
fn Desk.reconcile(edit self, listings: Catalog, scan: Scan, now: Duration, date: Moment) {
  claim @news == old @news and @date == date
  claim every home in listings.homes {
    is_counted(home, (old @schedule).book, @schedule.book, date)
  }

  @date = date

  // While the folder can't be read, nothing is forgotten, but a grace that has begun runs out.
  has_forgotten = scan is not :failed and @forget_unlisted(listings)
  has_changed = @schedule.reconcile(listings.homes, now, date)
  has_marked = scan is :first and @schedule.mark_streetless_adverts(listings.homes)
  if has_forgotten or has_changed or has_marked { @is_saved = false }
}

// Returns whether the record changed.
fn Desk.forget_unlisted(edit self, listings: Catalog) -> Bool {
  claim @news == old @news

  var has_changed = @schedule.forget_unlisted(home => listings.is_listed(home))
  @troubles.retain((home, _) => {
    is_kept = listings.is_listed(home) or @schedule.book.slots.has(home)
    if not is_kept { has_changed = true }
    is_kept
  })

  has_changed
}

fn Desk.save(edit self, tenure: Tenure) {
  // No later save drops the mark of a call that's still under way.
  claim before saved.save(used, portal, state) {
    identical(used, tenure)
      and portal == old @name
      and identical(state.ledger, (old @schedule).book)
      and every job in (old @schedule).running {
        job is :upload(_) or state.ledger.has_open_call(job.home())
      }
  }

  saved.save(tenure, @name, PortalState {
    ledger: @schedule.book,
    outage: @outage,
    troubles: @troubles,
  })

  @is_saved = true
}

// Sends out all the jobs that can start now.
fn Desk.advance(edit self, tenure: Tenure, position: Size, homes: [Home], now: Duration) {
  proved require plan.is_ranked(homes), @is_up_to_date(homes)
  claim if succeeds { @is_up_to_date(homes) }

  // Each call is chosen from a plan that follows the listings, whether it's new or not.
  claim before Schedule.start_next(schedule, placements, time) {
    plan.follows_listings(placements, homes, schedule.book) and time == now
  }

  // Whatever can start does, and each job that starts is posted, once.
  claim if succeeds and old @news is not :nothing { last Schedule.start_next returned none }
  claim if succeeds {
    couriers.post.calls.size == @schedule.running.size - (old @schedule).running.size
      and every job in @schedule.running[(old @schedule).running.size..] {
        any couriers.post(order) returned _ { order.job == job }
      }
  }

  // A crash mustn't leave the portal with a change that the saved ledger doesn't expect. So this
  // portal's latest save has the home's slot, marked as having a call open.
  claim before couriers.post(order) {
    order.portal == position
      and (order.job is :upload(_)
        or (last saved.save(used, portal, state) returned _
          and identical(used, tenure)
          and portal == old @name
          and state.ledger.has_open_call(order.job.home())))
  }

  news = replace(edit @news, :nothing)
  if news is :nothing { return }

  // Planning looks at every home, which is too slow to do for each photo. An accepted photo
  // spoils nothing in the last plan, so that's used until it has no more to start.
  var jobs = if news is :accepted_photos {
    @start_jobs(now, proof_only(homes))
  } else {
    List<Job>()
  }

  if jobs.is_empty() {
    @plan_again(position, homes)
    jobs = @start_jobs(now, proof_only(homes))
  }

  if jobs.any(job => job is not :upload(_)) { @save(tenure) }
  prove @schedule.running == (old @schedule).running + jobs
  for at, job in jobs {
    invariant couriers.post.calls.size == at
    invariant every done in jobs[..at] {
      any couriers.post(order) returned _ { order.job == done }
    }

    couriers.post(Order { portal: position, job })
  }
}

// Also interrupts the jobs that the new plan doesn't want.
fn Desk.plan_again(edit self, position: Size, homes: [Home]) {
  proved require plan.is_ranked(homes)
  claim plan.follows_listings(@pending, homes, @schedule.book)
  claim if @pending.is_empty() { @needs_no_calls(homes) }

  claim before couriers.recall(order) {
    order.portal == position and last Schedule.unwanted returned jobs and jobs.has(order.job)
  }

  // All of the plan's work is kept, in its order.
  claim last plan.place(homes, @schedule.book, @schedule.terms, @date) returned all
    and @pending == all.filter(placement => {
      placement.standing is :needs_photos(_) | :needs_publishing(_)
        or (placement.standing is :left_out(_) and @schedule.book.slots.has(placement.home))
    })

  @pending = plan.place(homes, @schedule.book, @schedule.terms, @date)
  for job in @schedule.unwanted(@pending) { couriers.recall(Order { portal: position, job }) }
  @pending.retain(placement => placement.needs_calls(@schedule.book))
}

fn Desk.start_jobs(edit self, now: Duration, homes: ProofOnly<[Home]>) -> List<Job> {
  proved require plan.follows_listings(@pending, homes, @schedule.book)
  claim plan.follows_listings(@pending, homes, @schedule.book)
  claim @schedule.running == (old @schedule).running + result
  claim if result.is_empty() { identical(@schedule, old @schedule) }

  var jobs = List<Job>()
  while @schedule.start_next(@pending, now) is some(job) { jobs.push(job) }
  jobs
}

fn Desk.finish(edit self, job: Job, outcome: Outcome, now: Duration, date: Moment) {
  // The plan is used again only after an accepted photo, which leaves the slots as they were.
  claim @news is :anything
    or (@news is :accepted_photos
      and job is :upload(_)
      and outcome is :accepted
      and old @news is not :anything
      and identical(@pending, old @pending)
      and identical(@schedule.book.slots, (old @schedule).book.slots))

  @schedule.finish(job, outcome, now, date)
  is_routine = job is :upload(_) and outcome is :accepted and @news is not :anything
  @news = if is_routine { :accepted_photos } else { :anything }
  @is_saved = false

  @outage = if outcome is :unavailable(why, _) { why } else { none }
  match outcome {
    :accepted | :refused(_) | :not_whole => @troubles.swap_remove(job.home())
    :failed(why) | :unknown(why) => @troubles[job.home()] = why
    :unavailable(_, _) => {}
  }

  log_outcome(@name, job, outcome)
}

fn log_outcome(portal: Str, job: Job, outcome: Outcome) {
  action: LogLine = match job {
    :upload(_) if outcome is :accepted => return
    :upload(upload) => "upload of {upload.photo.name}"
    :publish(publication) => "publication at {publication.advert.details.price}"
    :withdraw(_) => "withdrawal"
  }

  ending: LogLine = match outcome {
    :accepted => "confirmed"
    :refused(why) => "refused: {why}"
    :not_whole => "refused: it {picture.not_whole}"
    :failed(why) | :unavailable(why, _) => "not done: {why}"
    :unknown(why) => "unconfirmed: {why}"
  }

  Log.line("home {job.home()} on {portal}: {action} {ending}")
}
