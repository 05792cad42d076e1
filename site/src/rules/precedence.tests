test "a link joins two chains end to end, in one direction" {
  var order = Precedence(5)
  order.join(0, 1)
  order.join(2, 3)
  expect not order.leads(0, 3)
  order.join(1, 2)
  expect order.leads(0, 3) and not order.leads(3, 0)
  expect not order.leads(0, 4) and not order.leads(4, 0)
}
