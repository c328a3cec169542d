// How a controller obeys the grower's orders, and spreads the word of them.
part of controller

// A turn whose valve a pause has shut, and until when the others would wait for it.
data ShortTurn { turn: Turn = 0, until: Time = 0 }

// A paused block neither calls nor asks, so the others skip it as they would a dead one.
fn Controller.is_paused(self) -> Bool { @pauses.covers(@place) }

fn Controller.obey(edit self, take pauses: Pauses, now: Time) {
  proved require pauses.blocks.size == @ring.size()

  if pauses.covers(@place) {
    @stand_down(is_pause(pauses.ring), now)
  } else if @is_paused() {
    @resumed_at = now

    // The token has lain here through the pause, and its sender's notice may have ended long ago.
    if @has_token() { @truce.doubt_token() }
  }

  @pauses = pauses
}

fn Controller.stand_down(edit self, is_ring_paused: Bool, now: Time) {
  match @activity {
    :waiting | :calling(_) => @activity = :waiting
    :asking(_) => @release(now)
    :watering(turn) => {
      until = @lease_end() + @ring.margin + @ring.timeout
      @short_turn = ShortTurn { turn: @held_turn(), until }
      @token.hear_lease_over(@held_turn(), now)
      @resend_at = now

      // The next block may not have heard of the ring's pause yet. Given the token, it would spend
      // its turn in a moment.
      if is_ring_paused { @shut_valve(turn, now) } else { @pass_token(turn, now) }
    }
  }
}

// Whoever hasn't heard that a pause has shut the valve is still waiting out the lease.
fn Controller.resend_short_turn(edit self, now: Time) {
  if now < @short_turn.until and @short_turn.turn == @token.last_watered {
    @actions.push(:broadcast(:shut(@short_turn.turn)))
  }
}

fn Controller.hear_gossip(edit self, sender: Place, gossip: Gossip, now: Time) {
  if gossip.for_run == @valve.run { @obey(@pauses.merged(gossip.pauses), now) }
  if gossip.pauses != @pauses { @send_gossip(sender, gossip.from_run) }
}

fn Controller.gossip_to_next(edit self) {
  if not @pauses.has_orders() { return }

  // It doesn't know the other's run, so it gives its own.
  @send_gossip(@gossip_to, @valve.run)
  @gossip_to = (@gossip_to + 1) % @ring.size()
}

fn Controller.send_gossip(edit self, to: Place, for_run: u64) {
  @actions.push(:send(to, :gossip(Gossip { from_run: @valve.run, for_run, pauses: @pauses })))
}
