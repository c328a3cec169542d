// How a controller gives notice to rings with other files, and holds off for them (truce.stet).
part of controller

// Returns whether it's this controller's job to give notice to rings with other files.
fn Controller.expects_water(self, now: Time) -> Bool {
  is_handing_over = @sent_token() and @token.is_worth_sending(@ring, now)
  is_next = @activity is :calling(_) and @line.is_next(now)
  @activity is :asking(_) | :watering(_)
    or ((is_handing_over or is_next) and not @truce.is_held(now))
}

// Returns from when rings with other files have to keep hearing from this controller, if they do.
fn Controller.speaks_from(self, now: Time) -> Time? {
  match @activity {
    :asking(bid) => bid.since
    _ if @expects_water(now) => now
    :waiting if @token.is_nearly_due(@ring, @place, 0) => @token.overdue_at
    :calling(roll) if @token.is_nearly_due(@ring, @place, roll.counted) => now
    else => none
  }
}

// Fills any gap in what it sends anyway.
fn Controller.keep_speaking(edit self, now: Time) {
  is_giving_notice = @expects_water(now)
  if not is_giving_notice { @truce.end_notice() }
  from = @speaks_from(now)
  if from is some(time) and now >= max(time, @spoke_at + notice_interval) {
    message: Message = match @activity {
      :watering(_) => @news_of_valve(now)
      else => if is_giving_notice { :notice } else { :hello }
    }

    @broadcast(message, now)
  }

  @speak_at = from.map(time => max(time, @spoke_at + notice_interval))
}

fn Controller.broadcast(edit self, message: Message, now: Time) {
  if message.is_notice() { @truce.note_notice(now) }
  if message.is_notice() or not @expects_water(now) { @spoke_at = now }
  @actions.push(:broadcast(message))
}

// It goes on calling, which is how it hears whether the other ring still has the pump.
fn Controller.hold_off(edit self, until: Time) {
  @truce.hold_off(until)
  @line.forget_backing()
  if edit @activity is :calling(roll) { _ = roll.take_backing() }
}
