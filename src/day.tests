const normal = Day { share: 100, seller_limit: 150, buyer_limit: 150 }

test "an unfilled request is undelivered, up to what the buyer can accept" {
  expect normal.undelivered() == 0
  expect Day { ..normal, requested: 120, delivered: 90 }.undelivered() == 30
  expect Day { ..normal, requested: 90, delivered: 120 }.undelivered() == 0
  expect Day { ..normal, requested: 999, delivered: 140 }.undelivered() == 10
  expect Day { ..normal, buyer_limit: 0, requested: 100 }.undelivered() == 0
}

test "the seller's outage excuses the share that it blocks, with no request" {
  expect Day { ..normal, seller_limit: 0 }.undelivered() == 100
  expect Day { ..normal, seller_limit: 60 }.undelivered() == 40
  expect Day { ..normal, seller_limit: 60, delivered: 70 }.undelivered() == 30
  expect Day { ..normal, seller_limit: 0, buyer_limit: 0 }.undelivered() == 100
}

test "a unit that was both requested and blocked is excused once" {
  expect Day { ..normal, seller_limit: 0, requested: 100 }.undelivered() == 100
  expect Day { ..normal, seller_limit: 60, requested: 50, delivered: 40 }.undelivered() == 50
}

test "a year's totals are the sums of its days" {
  days = [Day { ..normal, requested: 120, delivered: 90 }, Day { ..normal, seller_limit: 60 }]
  expect add_up(200, days) == Totals { minimum: 200, undelivered: 70, taken: 90 }
}

test "each unit is excused just if it was asked for or blocked, and didn't come" {
  day = Day {
    share: each(0..4),
    seller_limit: each(0..4),
    buyer_limit: each(0..4),
    requested: each(0..4),
    delivered: each(0..4),
  }

  expect day.undelivered() == [1, 2, 3].count(unit => {
    was_asked_for = unit <= day.requested and unit <= day.buyer_limit
    was_blocked = day.seller_limit < unit <= day.share
    unit > day.delivered and (was_asked_for or was_blocked)
  })
}

test "gas above both the request and the share counts as taken, and excuses nothing" {
  day = Day { ..normal, requested: 100, delivered: 200 }
  expect add_up(100, [day]) == Totals { minimum: 100, undelivered: 0, taken: 200 }
}
