test "the oldest right is used first, and lasts for its lifetime" {
  var balance = Balance.new(lifetime: 2, contract_years: 10)
  expect balance.close_year(used: 0, earned: 30) == 0
  expect balance.expiring() == 0
  expect balance.close_year(used: 5, earned: 20) == 0
  expect balance.left == [25, 20] and balance.expiring() == 25
  expect balance.close_year(used: 10, earned: 7) == 15
  expect balance.left == [0, 20, 7] and balance.expiring() == 20
  expect balance.close_year(used: 22, earned: 0) == 0
  expect balance.left == [0, 0, 5, 0] and balance.total() == 5
}

test "a right with no lifetime expires as it's earned" {
  var balance = Balance.new(lifetime: 0, contract_years: 10)
  expect balance.close_year(used: 0, earned: 30) == 30
  expect balance.total() == 0
}

test "every right ends with the contract" {
  var balance = Balance.new(lifetime: 99, contract_years: 2)
  expect balance.close_year(used: 0, earned: 30) == 0
  expect balance.last_year(0) == 1 and balance.expiring() == 30
  expect balance.close_year(used: 10, earned: 4) == 24
  expect balance.total() == 0
}
