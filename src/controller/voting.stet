// How a controller promises the pump to a block that asks for it.
part of controller

fn Controller.hear_request(edit self, turn: Turn, request: Ticket, longer_lease: Span?, now: Time) {
  // This is what keeps a paused valve shut if its own controller hasn't heard the order.
  if @pauses.covers(request.place) { return }
  if @ledger.is_overtaken(request) { return }
  if not @token.hear_claim(turn, now) {
    @bring_up_to_date(request, now)
    return
  }

  if @ledger.lapsed_turn(@voter, request, now) is some(lapsed) and turn <= lapsed {
    @actions.push(:send(request.place, :lapsed(lapsed, request)))
  } else if not @truce.is_held(now) and @voter.promise(@ring, request, now, longer_lease) {
    @ledger.note_promise(turn)
    @actions.push(:send(request.place, :promise(request)))
  } else {
    @remind_holder()
  }

  @token.wait_until(@voter.bound_until)
  @defer_to(turn, now)
}

fn Controller.hear_release(edit self, release: Ticket, now: Time) {
  @voter.hear_release(release, now)
  @ledger.note_release(release)

  // The block that asked has given up. Those that never heard it haven't been waiting for it.
  if @token.stage is :claimed and not @voter.is_bound(now) {
    @token.stop_waiting(now)
    @line.stop_deferring(now)
  }
}

// The release may have been lost. A controller answers an unwanted promise with another.
fn Controller.remind_holder(edit self) {
  if @voter.promised is some(earlier) { @actions.push(:send(earlier.place, :promise(earlier))) }
}
