const normal = Day { share: 100, seller_limit: 150, buyer_limit: 150 }

test "an unfilled request is undelivered, up to what the buyer can accept" {
  expect normal.undelivered() == 0
  expect Day { ..normal, requested: 120, delivered: 90 }.undelivered() == 30
  expect Day { ..normal, requested: 90, delivered: 120 }.undelivered() == 0
  expect Day { ..normal, requested: 999, delivered: 140 }.undelivered() == 10
  expect Day { ..normal, buyer_limit: 0, requested: 100 }.undelivered() == 0
}

test "the seller's outage excuses the share that it blocks, with no request" {
  expect Day { ..normal, seller_limit: 0 }.undelivered() == 100
  expect Day { ..normal, seller_limit: 60 }.undelivered() == 40
  expect Day { ..normal, seller_limit: 60, delivered: 70 }.undelivered() == 30
  expect Day { ..normal, seller_limit: 0, buyer_limit: 0 }.undelivered() == 100
}

test "a unit that was both requested and blocked is excused once" {
  expect Day { ..normal, seller_limit: 0, requested: 100 }.undelivered() == 100
  expect Day { ..normal, seller_limit: 60, requested: 50, delivered: 40 }.undelivered() == 50
}

test "a year's totals are the sums of its days" {
  days = [Day { ..normal, requested: 120, delivered: 90 }, Day { ..normal, seller_limit: 60 }]
  expect add_up(200, days) == Totals { minimum: 200, undelivered: 70, taken: 90 }
}
