// A controller's side of a roll call: calling when the token is overdue, and answering other
// callers.
part of controller

fn Controller.call_at(self) -> Time {
  max(@token.call_at(@ring, @place, @resumed_at), @line.deferred_until)
}

// A controller that has just started knows of no holder, and counts on the others' calls to tell it
// that the pump is free. But paused blocks don't call, so if they make a quorum, it has to.
fn Controller.waits_in_vain(self, now: Time) -> Bool {
  knows_no_holder = @voter.promised is none and @token.stage is not :opened(_)
  now < @token.overdue_at
    and knows_no_holder
    and not @is_paused()
    and has_quorum(@pauses.blocks, is_pause)
}

fn Controller.start_calling(edit self, now: Time) {
  proved require @activity is not :watering(_) and not @is_paused()

  @activity = :calling(RollCall(@ring, now))
  @resend_at = now
}

fn Controller.hear_answer(edit self, voter: Place, memory: Memory, call: Ticket, now: Time) {
  if memory.turn != @token.last_watered {
    @hear_memory(memory, now)
    return
  }

  if @truce.is_held(now) { return }
  :calling(roll) = edit @activity else return
  if call.run != @valve.run or not roll.hear_answer(@ring, voter, call.time, now) { return }
  @line.note_backing(@ring, now)
  if not @line.is_deferring(now) and @token.has_waited(@ring, @place, roll, now) {
    @start_asking(@wait_after_roll_call(now), now)
  }
}

fn Controller.hear_call(
  edit self,
  sender: Place,
  memory: Memory,
  call: Ticket,
  is_backed: Bool,
  now: Time,
) {
  @learn_from_call(memory, is_backed, now)
  if memory.turn < @token.last_watered or @token.time_left(now) is not none {
    @bring_up_to_date(call, now)
    return
  }

  if @pauses.covers(call.place) { return }
  turn = @token.next_turn(@ring, call.place)

  // The caller may not hear the front runner, but any two quorums share a controller that hears
  // both.
  if @line.is_behind_front_runner(turn, @token.last_watered, now) {
    @actions.push(:send(call.place, :hold(@line.front_runner)))
  } else {
    if is_backed { @follow_front_runner(sender, memory, call, now) }
    @answer_if_free(call, now)
  }

  @remind_holder()
  @join_roll_call(turn, is_backed, now)
}

// A call says who watered last, and that the caller takes that lease to be over. It may be over
// sooner than this block was told. A backed call settles that, since a quorum was free after the
// valve opened. A voter that has made no promise takes any caller's word.
fn Controller.learn_from_call(edit self, memory: Memory, is_backed: Bool, now: Time) {
  @hear_memory(memory, now)
  if is_backed or not @voter.is_bound(now) { @token.hear_lease_over(memory.turn, now) }
}

// A call that has been passed on already isn't passed on again.
fn Controller.follow_front_runner(
  edit self,
  sender: Place,
  memory: Memory,
  call: Ticket,
  now: Time,
) {
  turn = @token.next_turn(@ring, call.place)
  if turn != @line.front_runner and sender == call.place { @pass_call_on(memory, call) }
  @line.note_front_runner(@ring, turn, now)
}

// The blocks that a new front runner would skip may not hear it. One that has restarted, or whose
// news came late, has no other way to tell that the token is overdue.
fn Controller.pass_call_on(edit self, memory: Memory, call: Ticket) {
  for turn in memory.turn + 1..@token.next_turn(@ring, call.place) {
    // Without this, the proof of `receive` takes three times as long.
    invariant every action in @actions {
      (old @actions).has(action) or action is :send(_, :call(_, _, _))
    }

    place = owner(@ring, turn)
    if not @pauses.covers(place) { @actions.push(:send(place, :call(memory, call, true))) }
  }
}

fn Controller.answer_if_free(edit self, call: Ticket, now: Time) {
  if @voter.is_bound(now) or @truce.is_held(now) { return }
  @actions.push(:send(call.place, :answer(@token.memory(now), call)))
}

// This block has to call too, or the caller whose turn this is may skip it. It only lets a backed
// caller go first, since one that can't hear goes on calling forever.
fn Controller.join_roll_call(edit self, turn: Turn, is_backed: Bool, now: Time) {
  @token.stop_waiting(now)
  if is_backed { @defer_to(turn, now) }
  if @is_ahead(turn) and edit @activity is :calling(roll) { roll.hear_block_ahead() }
}

fn Controller.is_ahead(self, turn: Turn) -> Bool { turn < @token.next_turn(@ring, @place) }

// Lets another block go first, if its turn comes before this one's.
fn Controller.defer_to(edit self, turn: Turn, now: Time) {
  if not @is_ahead(turn) { return }
  @line.defer(@ring, now)
  if @activity is :asking(_) { @release(now) }
}

// The ring has moved on, so other blocks are ahead of this one now.
fn Controller.lose_place_in_line(edit self, now: Time) {
  @line.stop_deferring(now)
  match @activity {
    :calling(_) => @activity = :waiting
    :asking(_) => @release(now)
    :waiting | :watering(_) => {}
  }
}
