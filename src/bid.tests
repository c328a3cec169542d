import ./examples { ring_of }

const trio: Ring = ring_of([7000; 3])

// Returns a bid from time 100, which has to give notice until 600.
fn giving_notice() -> Bid {
  Bid(trio, 2, 100, Wait { reason: :giving_notice, until: 600 })
}

test "a bid outlasts its wait by a timeout only if a quorum has promised since it began" {
  var bid = giving_notice()
  asked_at = each(99, 100)
  bid.hear_promise(0, Ticket { place: 1, run: 1, time: 100 })
  expect bid.gives_up_at(trio) == 1100
  bid.hear_promise(2, Ticket { place: 1, run: 1, time: asked_at })
  expect bid.gives_up_at(trio) == if asked_at == 100 { 1600 } else { 1100 }
}

test "a wait can be extended until it's over, and is never shortened" {
  var bid = giving_notice()
  (until, now, extended) = each((900, 600, 900), (900, 601, 600), (500, 100, 600))
  bid.extend_wait(until, now)
  expect bid.wait.until == extended
}

test "the end of a save ends only a wait for one" {
  var bid = giving_notice()
  expect not bid.stop_waiting_for_save(200) and bid.is_waiting(200)
  bid.wait_for_save(trio, 600)
  expect bid.is_waiting(1599) and not bid.is_waiting(1600)
  expect bid.stop_waiting_for_save(700) and not bid.is_waiting(700) and bid.has_begun_saving()
}
