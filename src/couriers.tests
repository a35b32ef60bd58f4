import ./advert { Photo }
import ./schedule { Upload }

test "a recall that comes as an order ends doesn't stop the same order later" {
  photo = Photo { name: "a.jpg", id: "1" }
  order = Order { portal: 0, job: :upload(Upload { home: "a", photo }) }
  is_recalled_first = each(true, false)
  var trays = Trays {}
  if is_recalled_first { trays.recall(order) }
  expect trays.is_recalled(order) == is_recalled_first

  trays.report(Report { order, outcome: :accepted })
  if not is_recalled_first { trays.recall(order) }
  expect trays.take_reports().size == 1 and not trays.is_recalled(order)
}
