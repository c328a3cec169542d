// A block's own turn, from when it asks for the pump until it hands the token on.
part of controller

// A handover needs no notice, since the last holder's runs on into this one's.
fn Controller.wait_with_token(self, now: Time) -> Wait {
  if @truce.doubts_token {
    Wait { reason: :giving_notice, until: now + @ring.time_to_reply() }
  } else {
    Wait { reason: :left_over, until: @last_wait_end }
  }
}

// It has been speaking for a timeout, which leaves only a fast clock to allow for, unless another
// file has replied.
fn Controller.wait_after_roll_call(self, now: Time) -> Wait {
  until = max(now + @ring.time_to_reply() - @ring.timeout, @truce.clear_at(@ring, now))
  Wait { reason: :giving_notice, until }
}

fn Controller.start_asking(edit self, wait: Wait, now: Time) {
  proved require @activity is not :watering(_) and not @is_paused()

  turn = @token.next_turn(@ring, @place)
  if @token.hear_claim(turn, now) {
    since = max(now, @valve.released_before)
    @activity = :asking(Bid(@ring, turn, since, wait))
    @resend_at = since
  }
}

fn Controller.hear_promise(edit self, voter: Place, request: Ticket, now: Time) {
  is_own = request.run == @valve.run
  match edit @activity {
    :waiting | :calling(_) => if is_own {
      @actions.push(:send(voter, :release(@valve.release(now))))
    }
    :asking(bid) => {
      if is_own { bid.hear_promise(voter, request) }
      if bid.is_waiting(now) or @truce.is_held(now) { return }
      @valve.hear_promise(@ring, voter, request)
      @save_or_open(now)
    }
    :watering(_) => {}
  }
}

// Takes a bid's next step, if a quorum's promises allow. The turn is saved first, or a power cut as
// the valve opens would have it water twice.
fn Controller.save_or_open(edit self, now: Time) {
  proved require @activity is :asking(_)

  :asking(bid) = edit @activity else never
  if @keeper.has_yet_to_save(bid.turn) and not bid.has_begun_saving() {
    if @valve.could_open(@ring, now) { bid.wait_for_save(@ring, now) }
  } else {
    @try_open(now)
  }
}

fn Controller.try_open(edit self, now: Time) {
  proved require @activity is :asking(_)

  :asking(bid) = @activity else never
  if not @valve.try_open(@ring, now) { return }
  turn = bid.turn
  @last_wait_end = bid.wait.until
  @activity = :watering(turn)
  @own_turn = turn
  @last_opened = proof_only(turn)
  @truce.note_opening()
  @token.hear_watering(@ring, turn, @valve.lease(@ring), now)
  @actions.push(:valve_opened(turn, now))
  @resend_at = now
}

// A holder that didn't give its promise back during this block's roll call may have watered
// unheard, so its turn counts as used. The voter can't judge that, since the request may be old.
fn Controller.hear_lapsed(edit self, turn: Turn, request: Ticket, now: Time) {
  :asking(bid) = @activity else return
  if request.run == @valve.run and request.time >= bid.since {
    @token.hear_used(Memory { turn, age: 0 }, now)
  }
}

fn Controller.news_of_valve(self, now: Time) -> Message {
  :watering(@held_turn(), @lease_end() - now)
}

fn Controller.pass_token(edit self, turn: Turn, now: Time) {
  lease_end = @lease_end()
  @shut_valve(turn, now)

  // The ring may have gone on without it, and even begun again. So it waits and calls, since a call
  // says how old its turn is, and a token doesn't.
  if now >= lease_end + @ring.margin + @ring.timeout { return }
  next = @held_turn() + 1
  @token.hear_passed(next, now)
  @actions.push(:broadcast(:token(next)))
}

fn Controller.shut_valve(edit self, turn: Turn, now: Time) {
  // If the controller was held up, the valve's own timer has already shut it.
  @actions.push(:valve_shut(turn, min(now, @lease_end())))
  @release(now)
}

fn Controller.release(edit self, now: Time) {
  if @activity is :asking(bid) { @last_wait_end = bid.wait.until }
  @activity = :waiting
  @actions.push(:broadcast(:release(@valve.release(now))))
}

fn Controller.held_turn(self) -> Turn { @own_turn else panic("watering needs a turn") }

fn Controller.lease_end(self) -> Time { @valve.lease_end else panic("watering needs a lease") }
