// Plays random edits, answers, late calls and restarts against the plan and the schedule, with a
// model of a portal that knows nothing of the ledger.
import io
import json
import system { FakeDisk }
import ./ledger { Ledger }
import ./advert { Terms }
import ./samples { offer, sold, today }

type Name = a | b | c | d
type Fate = works | is_dropped | loses_its_reply | lands_late

type Step =
  | list(Name, price: Bool, has_new_photo: Bool)
  | sell(Name)
  | end_call(which: u8, Fate)
  | end_all_calls
  | land(which: u8)
  | pass_time(seconds: u8)
  | restart

const slots = 2
const late_limit = 60s
const min_stay = 100s

// Homes that have the same priority never replace each other, so most stories have no swap.
const terms = Terms { slots, min_stay_seconds: min_stay.seconds() }

data LateCall { job: Job, deadline: Duration }

type World {
  homes: Map<Text, Home> = Map(),
  half_saved: Set<Text> = Set(),  // the homes whose files are missing for a moment
  schedule: Schedule = Schedule.new(terms, late_limit, Ledger.new()),
  on_disk: Text = json.encode(Ledger.new()),
  now: Duration = 0s,
  date: Moment = today,
  under_way: List<Job> = [],
  late: List<LateCall> = [],
  prices_shown: Map<Text, Int> = Map(),
  photos_held: Set<(Text, Text)> = Set(),
  confirmed_at: Map<Text, Moment> = Map(),  // when each home first was, in its present slot
  leaving: Set<Text> = Set(),               // the homes whose withdrawals may have had an effect
}

fn World.arrive(edit self, job: Job) {
  match job {
    :upload(upload) => _ = @photos_held.add((upload.home, upload.photo.id))
    :publish(sent) => {
      expect not sent.advert.photo_ids.is_empty()
      expect sent.advert.photo_ids.all(id => @photos_held.has((sent.home, id)))
      @prices_shown[sent.home] = sent.advert.details.price
      expect @prices_shown.size <= slots
      @photos_held.retain(((home, id)) => home != sent.home or sent.advert.photo_ids.has(id))
    }
    :withdraw(sent) => _ = @prices_shown.swap_remove(sent.home)
  }
}

fn World.start_calls(edit self) {
  var homes = @homes.map((id, home) => {
    if @half_saved.has(id) {
      Home { id, source: :unavailable(:removed), is_settled: false }
    } else {
      home
    }
  })

  plan.sort_best_first(edit homes)
  placements = plan.place(homes, @schedule.book, terms, @date)
  while @schedule.start_next(placements, @now) is some(job) {
    expect job is :withdraw(_) or @homes[job.home()].source is :offered(_)
    if job is not :upload(_) { @on_disk = json.encode(@schedule.book) }
    @under_way.push(job)
    if job is :publish(sent) { @leaving.swap_remove(sent.home) }
    if job is :withdraw(sent) and not @leaving.has(sent.home) { @check_swap(sent.home) }
  }
}

// A home that's on the market goes only after its stay, for a better one whose photo is there. And
// there's such a newcomer for each slot that's empty, or being emptied.
fn World.check_swap(self, id: Str) {
  :offered(held) = @homes[id].source else return
  expect @date - @confirmed_at[id] >= min_stay

  taken = @schedule.book.slots
  better = @homes.values().filter(home => {
    not taken.has(home.id) and home.source is :offered(new) and new.priority > held.priority
  })

  expect better.any(home => @photos_held.has((home.id, "old")))
  staying = taken.count((home, _) => {
    not @leaving.has(home)
      and not @under_way.any(job => job is :withdraw(sent) and sent.home == home)
  })

  expect slots - staying <= better.size
}

fn World.end_call(edit self, position: Size, fate: Fate) {
  job = @under_way.remove(position)
  if fate is :works | :loses_its_reply { @arrive(job) }
  if fate is :lands_late { @late.push(LateCall { job, deadline: @now + late_limit }) }
  outcome: Outcome = match fate {
    :works => :accepted
    :is_dropped => :failed("dropped")
    :loses_its_reply | :lands_late => :unknown("no answer")
  }

  @schedule.finish(job, outcome, @now, @date)
  if job is :publish(_) and fate is :works { _ = @confirmed_at.get_or_insert(job.home(), @date) }
  if job is :withdraw(_) and fate is not :is_dropped { @leaving.add(job.home()) }
  if not @schedule.book.slots.has(job.home()) { @confirmed_at.swap_remove(job.home()) }
}

// A late call lands at the last moment, unless a step makes it land sooner.
fn World.pass_time(edit self, time: Duration) {
  @now += time
  @date += time
  while @late.find_last_where(call => call.deadline <= @now) is some(position) {
    @arrive(@late.remove(position).job)
  }
}

fn World.restart(edit self) {
  for job in replace(edit @under_way, []) {
    if job is :withdraw(sent) { @leaving.add(sent.home) }
    @late.push(LateCall { job, deadline: @now + late_limit })
  }

  for edit call in @late { call.deadline -= @now }
  @now = 0s
  @schedule = Schedule.new(terms, late_limit, json.decode<Ledger>(@on_disk))
}

fn World.play(edit self, step: Step) {
  match step {
    :list(home, is_dear, has_new_photo) => {
      source = offer(if is_dear { 200 } else { 100 }, [if has_new_photo { "new" } else { "old" }])
      @homes[home.name] = Home { id: home.name, source: :offered(source) }
    }
    :sell(home) => @homes[home.name] = sold(home.name)
    :end_call(which, fate) => if not @under_way.is_empty() {
      @end_call(Int(which) % @under_way.size, fate)
    }
    :end_all_calls => while not @under_way.is_empty() { @end_call(0, :works) }
    :land(which) => if not @late.is_empty() { @arrive(@late.remove(Int(which) % @late.size).job) }
    :pass_time(seconds) => @pass_time(1s * Int(seconds))
    :restart => @restart()
  }

  @start_calls()

  // Agents are told that a home is live only if it is, at that price.
  for home, _ in @schedule.book.slots {
    if @schedule.book.confirmed(home) is some(shown) {
      expect @prices_shown.get(home) == shown.price
    }
  }
}

fn check_story(steps: [Step]) {
  var world = World {}
  for home in Name.all { world.play(:list(home, false, false)) }
  world.play(:end_all_calls)
  for step in steps { world.play(step) }

  // Once the trouble is over, the slots are full, of homes that are for sale at the price shown.
  for _ in 0..12 {
    world.play(:end_all_calls)
    world.play(:pass_time(255))
  }

  for_sale = world.homes.count((_, home) => home.source is :offered(_))
  expect world.under_way.is_empty() and world.prices_shown.size == min(for_sale, slots)
  for id, price in world.prices_shown {
    expect world.homes[id].source is :offered(current) and current.details.price == price
  }
}

test "the rules hold in any story" (steps: List<Step>) { check_story(steps) }

test "the rules hold in every story of five steps about one home" {
  set_time_limit(120s)
  steps: List<Step> = [
    :list(:a, true, false),
    :sell(:a),
    :end_call(0, :lands_late),
    :end_all_calls,
    :pass_time(59),
    :restart,
  ]
  for story in 0..steps.size.pow(5) {
    check_story(List.filled_by(5, turn => steps[story / steps.size.pow(turn) % steps.size]))
  }
}

type Priority = Int where 0 <= it <= 3

test "once edits stop, the swaps end with the best homes live, whatever goes wrong" (
  priorities: [Priority; 4],
  steps: List<Step>,
) {
  // The first two homes take the slots, and their stays end a minute apart.
  var world = World {}
  for home in [Name.a, Name.b] {
    for step in [Step.list(home, false, false), :end_all_calls, :end_all_calls, :pass_time(60)] {
      world.play(step)
    }
  }

  for at, home in Name.all {
    world.homes[home.name] = Home {
      id: home.name,
      source: :offered(offer(100, ["old"], priorities[at])),
    }
  }

  world.start_calls()
  for step in steps {
    if step is not :list(_, _, _) | :sell(_) { world.play(step) }
  }

  for round in 0..30 {
    world.play(:end_all_calls)
    world.play(:pass_time(255))
    if round >= 20 { expect world.under_way.is_empty() }
  }

  live = Name.all.filter(home => world.prices_shown.has(home.name))
  expect live.map(home => priorities[Int(home)]).sorted() == priorities.sorted()[2..]
}

// Each step comes with whether c, and whether d, is half saved.
fn check_swaps(is_second_better: Bool, steps: [(Step, Bool, Bool)]) {
  var world = World {}
  for home in [Name.a, Name.b] { world.play(:list(home, false, false)) }
  for step in [Step.end_all_calls, :end_all_calls, :pass_time(255)] { world.play(step) }

  waiting = [
    Home { id: "c", source: :offered(offer(200, ["old"], 1)) },
    Home { id: "d", source: :offered(offer(200, ["old"], Int(is_second_better))) },
  ]
  newcomers = waiting[..1 + Int(is_second_better)]
  for home in waiting { world.homes[home.id] = home }
  for _ in 0..2 { world.play(:end_all_calls) }
  expect world.under_way.count(job => job is :withdraw(_)) == newcomers.size

  for (step, is_first_half_saved, is_second_half_saved) in steps {
    world.half_saved = Set()
    if is_first_half_saved { world.half_saved.add("c") }
    if is_second_half_saved { world.half_saved.add("d") }
    if step is not :list(_, _, _) | :sell(_) { world.play(step) }
    expect world.under_way.all(
      job => job is :withdraw(_) or newcomers.any(home => home.id == job.home())
    )
  }
}

test "once swaps have begun, their slots go to their newcomers, through any saves and failures" (
  is_second_better: Bool,
  steps: List<(Step, Bool, Bool)>,
) {
  check_swaps(is_second_better, steps)
}

test "slots wait for newcomers that have changed partners after a failed withdrawal" {
  failures = each<List<Step>>(
    [:end_call(1, :is_dropped), :pass_time(1)],
    [
      :end_call(1, :is_dropped),
      :end_all_calls,
      :end_call(0, :is_dropped),
      :pass_time(1),
      :end_call(1, :is_dropped),
    ],
  )
  last = (each(Step.end_all_calls, Step.pass_time(0)), true, each(true, false))
  check_swaps(true, failures.map(step => (step, false, false)) + [last])
}

test "a photo that an unanswered change dropped is uploaded again if it's put back" {
  check_story([
    :end_all_calls,
    :list(:a, false, true),
    :end_all_calls,
    :end_call(0, :loses_its_reply),
    :list(:a, false, false),
  ])
}

test "a worker that's stopped before its first plan isn't caught up"
    with Fs, Disk, FileInfo, FileControl = FakeDisk.new() {
  io.make_folders("agency/listings")
  var book = Ledger.new()
  _ = book.begin_publication("gone", offer().advert([]), Terms { slots, min_photos: 0 })
  desk = Desk {
    name: "north",
    schedule: Schedule.new(terms, late_limit, book),
    outage: none,
    troubles: Map(),
  }

  worker = Worker {
    tenure: saved.lock("agency").1,
    began: Clock.monotonic(),
    catalog: Catalog.open("agency"),
    desks: [desk],
  }

  expect not worker.is_caught_up()
}
