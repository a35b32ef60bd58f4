// The tasks that carry out the worker's jobs. They decide nothing, and only report what happened.
import tasks
import ./api { Api }
import ./catalog
import ./picture
import ./schedule { Job, Outcome }

// `portal` is a position in the list of portals.
pub data Order { portal: Size, job: Job }
pub data Report { order: Order, outcome: Outcome }

const order_posted = tasks.Notify.new()
const order_recalled = tasks.Notify.new()
const report_posted = tasks.Notify.new()

shared port Board = Trays {
  post,
  next_order,
  recall,
  is_recalled,
  report,
  take_reports,
  has_reports,
}

type Trays {
  orders: Deque<Order> = Deque(),
  recalled: List<Order> = [],
  reports: List<Report> = [],
}

fn Trays.post(edit self, take order: Order) {
  @orders.push_back(order)
  order_posted.wake_all()
}

fn Trays.next_order(edit self) -> Order? { @orders.pop_front() }

fn Trays.recall(edit self, take order: Order) {
  // If it has just ended, its courier won't come back to clear the mark.
  if @reports.any(report => report.order == order) { return }
  @recalled.push_unique(order)
  order_recalled.wake_all()
}

fn Trays.is_recalled(self, order: Order) -> Bool { @recalled.has(order) }

fn Trays.report(edit self, take report: Report) {
  @recalled.retain(order => order != report.order)
  @reports.push(report)
  report_posted.wake_all()
}

fn Trays.take_reports(edit self) -> List<Report> { replace(edit @reports, []) }
fn Trays.has_reports(self) -> Bool { not @reports.is_empty() }

default Board = Trays {}

pub fn post(take order: Order) { Board.post(order) }

// Interrupts an order whose report hasn't been collected. There will still be one.
pub fn recall(take order: Order) { Board.recall(order) }

// Returns the reports that have come in, as soon as there's one or the time is up.
pub fn wait_for_reports(time_limit: Duration) -> List<Report> {
  _ = report_posted.wait_until(time_limit, () => Board.has_reports())
  Board.take_reports()
}

// Runs until it's canceled. There's a task for each call that can be under way, so no order waits.
pub fn run(agency: Path, apis: [Api]) {
  tasks.each_index(apis.size * schedule.max_calls, _ => {
    while order_posted.wait_for_item(() => Board.next_order()) is :ok(order) {
      outcome = tasks.cancel_when(
        () => carry_out(agency, apis[order.portal], order.job),
        () => {
          _ = order_recalled.wait_until(forever, () => Board.is_recalled(order))
        },
      )
      Board.report(Report { order, outcome })
    }
  })
}

fn carry_out(agency: Path, portal: Api, job: Job) -> Outcome {
  // An agent may have sold the home or hidden its address since the last scan.
  claim before Api.publish(_, sent) {
    catalog.is_current(_, sent.home, sent.advert.details) returned true
  }

  match job {
    :upload(upload) => {
      contents = catalog.read_photo(agency, upload.photo) catch e { return :failed("{e}") }
      clean =
        picture.without_metadata(contents) else return :refused("it isn't a whole JPEG or PNG file")
      portal.upload(upload.home, upload.photo.id, clean)
    }
    :publish(publication) => {
      if not catalog.is_current(agency, publication.home, publication.advert.details) {
        return :failed("the listing has just changed")
      }

      portal.publish(publication)
    }
    :withdraw(withdrawal) => portal.withdraw(withdrawal)
  }
}
