with Lobby = new([])

test "a player who falls too far behind is dropped, and not sent news with gaps in it" {
  ticket = sit("ann")
  tell("ann", ["x".repeat(max_outbox_size)])
  expect ticket.take_mail() is :news(_) and not ticket.has_mail()

  for _ in 0..2 { tell("ann", ["x".repeat(max_outbox_size)]) }
  expect ticket.take_mail() == :fell_behind
}

test "a connection that was replaced can give no more orders" {
  first = sit("ann")
  second = sit("ann")
  expect not first.request(:order(:leap(200))) and second.request(:order(:stop))
  expect take_input(["ann"]).requests == [("ann", Request.order(:stop))]
}

test "each request is passed on under the name of the player who made it" {
  (ann, bo) = (sit("ann"), sit("bo"))
  expect ann.request(:order(:leap(1))) and bo.request(:order(:stop)) and ann.request(:again)
  expect take_input(["bo", "ann"]).requests
    == [("bo", Request.order(:stop)), ("ann", Request.order(:leap(1))), ("ann", Request.again)]
  expect take_input(["bo", "ann"]).requests.is_empty()
}
