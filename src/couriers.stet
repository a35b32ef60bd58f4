// The tasks that carry out the worker's jobs. They decide nothing, and only report what happened.
import tasks
import ./api { Api }
import ./catalog
import ./picture
import ./saved { Tenure }
import ./schedule { Job, Outcome }

// `portal` is a position in the list of portals.
pub data Order { portal: Size, job: Job }
pub data Report { order: Order, outcome: Outcome }

const order_posted = tasks.Notify.new()
const order_recalled = tasks.Notify.new()
const report_posted = tasks.Notify.new()

shared port Board = Trays {
  post,
  next_order,
  recall,
  is_recalled,
  report,
  take_reports,
  has_reports,
}

type Trays {
  orders: Deque<Order> = Deque(),
  recalled: List<Order> = [],
  reports: List<Report> = [],
}
  claim every method except [report, take_reports] { @reports == old @reports }

fn Trays.post(edit self, take order: Order) {
  @orders.push_back(order)
  order_posted.wake_all()
}

fn Trays.next_order(edit self) -> Order? { @orders.pop_front() }

fn Trays.recall(edit self, take order: Order) {
  // If it has just ended, its courier won't come back to clear the mark.
  if @reports.any(report => report.order == order) { return }
  @recalled.push_unique(order)
  order_recalled.wake_all()
}

fn Trays.is_recalled(self, order: Order) -> Bool { @recalled.has(order) }

fn Trays.report(edit self, take report: Report) {
  claim @reports == old @reports + [old report]

  @recalled.retain(order => order != report.order)
  @reports.push(report)
  report_posted.wake_all()
}

fn Trays.take_reports(edit self) -> List<Report> {
  claim result == old @reports and @reports.is_empty()

  replace(edit @reports, [])
}

fn Trays.has_reports(self) -> Bool { not @reports.is_empty() }

default Board = Trays {}

pub fn post(take order: Order) { Board.post(order) }

// Interrupts an order whose report hasn't been collected. There will still be one.
pub fn recall(take order: Order) { Board.recall(order) }

// Returns the reports that have come in, as soon as there's one or the time is up.
pub fn wait_for_reports(time_limit: Duration) -> List<Report> {
  claim Board.take_reports.calls.size == 1 and Board.take_reports returned result

  _ = report_posted.wait_until(time_limit, () => Board.has_reports())
  Board.take_reports()
}

// Runs until it's canceled. There's a task for each call that can be under way, so no order waits.
pub fn run(tenure: Tenure, apis: [Api]) {
  tasks.each_index(apis.size * schedule.max_calls, _ => {
    while order_posted.wait_for_item(() => Board.next_order()) is :ok(order) {
      deliver(tenure, apis, order)
    }
  })
}

fn deliver(tenure: Tenure, apis: [Api], order: Order) {
  // An order gets one report, with the outcome of its own job at its own portal.
  claim before carry_out(_, portal, job) {
    order.portal < apis.size and identical(portal, apis[order.portal]) and job == order.job
  }

  claim before Board.report(report) { report.order == order and carry_out returned report.outcome }
  claim Board.report.calls.size == 1

  outcome = tasks.cancel_when(
    () => carry_out(tenure, apis[order.portal], order.job),
    () => {
      _ = order_recalled.wait_until(forever, () => Board.is_recalled(order))
    },
  )
  Board.report(Report { order, outcome })
}

fn carry_out(tenure: Tenure, portal: Api, job: Job) -> Outcome {
  // Another worker may have taken over since the job was posted.
  claim before Api.upload(_, _, _, _) { Tenure.check(tenure) returned _ }
  claim before Api.publish(_, _) { Tenure.check(tenure) returned _ }
  claim before Api.withdraw(_, _) { Tenure.check(tenure) returned _ }

  // An agent may have sold the home or hidden its address since the last scan.
  claim before Api.publish(_, sent) {
    catalog.is_current(tenure.agency, sent.home, sent.advert.details) returned true
  }

  // The call is the one that the job asks for, and a photo is sent as read, less its metadata.
  claim before Api.publish(_, sent) { job == :publish(sent) }
  claim before Api.withdraw(_, sent) { job == :withdraw(sent) }
  claim before Api.upload(_, home, id, clean) {
    job is :upload(upload)
      and home == upload.home
      and id == upload.photo.id
      and any catalog.read_photo(_, photo) returned contents {
        photo == upload.photo
          and picture.without_metadata(contents) is some(made)
          and made.contents == clean.contents
      }
  }

  // The outcome is the portal's answer. If there was no call, it's that nothing was done.
  claim if Api.upload called or Api.publish called or Api.withdraw called {
    Api.upload returned result or Api.publish returned result or Api.withdraw returned result
  } else {
    result is :failed(_) | :not_whole
  }

  match job {
    :upload(upload) => {
      contents = catalog.read_photo(tenure.agency, upload.photo)
      clean = picture.without_metadata(contents) else return :not_whole
      tenure.check()
      portal.upload(upload.home, upload.photo.id, clean)
    }
    :publish(publication) => {
      if not catalog.is_current(tenure.agency, publication.home, publication.advert.details) {
        return :failed("the listing has just changed")
      }

      tenure.check()
      portal.publish(publication)
    }
    :withdraw(withdrawal) => {
      tenure.check()
      portal.withdraw(withdrawal)
    }
  } catch e {
    :failed("{e}")
  }
}
