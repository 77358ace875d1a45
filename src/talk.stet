// The rules for `say`: what a member may say to their room, and how fast.
part of hall

// Each room has an allowance, in bytes, for talk without a pause. It applies even when nobody
// seems to be behind, since a slow reader's own machine may take in many turns' worth of reading.
const talk_limit: BucketLimit = BucketLimit { n: 256, per: 1s, burst: 4 << 10 }
const pause_in_talk = 1s

fn Hall.say(edit self, edit tx: Tx, seat: Seat, speech: Speech, now: MonotonicTime) {
  // No game, seat, key or alarm changes.
  claim identical(self, Hall {
    ..old self,
    outboxes: @outboxes,
    occupants: @occupants,
    venues: @venues,
  })

  claim every name: Text {
    identical(@venues.get(name)?.room, (old @venues).get(name)?.room)
      and identical(@venues.get(name)?.joins_left, (old @venues).get(name)?.joins_left)
  }

  claim every other: Seat {
    identical(@occupants.get(other)?.lock, (old @occupants).get(other)?.lock)
  }

  // It's heard only in the speaker's room, and under their name.
  claim before Outboxes.tell(_, _, client, message) {
    message == "{seat.name} says: {speech}"
      and (old @venues).get(seat.room)?.room is some(here)
      and any member in here.members { member.client == client }
  }

  // Only the speaker's own key is looked for, so a refusal confirms no guess at another.
  claim (fails :gives_away_key) == not @keeps_key_secret(seat, speech)

  // Nobody can keep someone else from saying a line a second.
  claim if fails
      and @keeps_key_secret(seat, speech)
      and not speech.lower_ascii().contains("says:") {
    (old @occupants).get(seat)?.last_said is some(last) and now < last + 1s
  }

  claim if fails {
    identical(@outboxes, old @outboxes) and identical(@occupants, old @occupants)
  }

  speaker = @occupants.at(seat)
  if speaker.lock.has_key_in(speech) { fail Refusal.gives_away_key }

  // Wherever it is in the line, some width of terminal wraps it onto a row of its own.
  if speech.lower_ascii().contains("says:") { fail Refusal.like_someone_else }

  if speaker.last_said is some(last) and now < last + pause_in_talk {
    @count_talk(seat.room, news.quote(seat.name, speech), now)
  }

  @occupants.at_to_edit(seat).last_said = now
  @report(edit tx, seat, :said(speech))
}

spec fn Hall.keeps_key_secret(self, seat: Seat, speech: Speech) -> Bool {
  lock = @occupants.get(seat)?.lock else return true
  every key: Text { not (lock.fits(key) and speech.lower_ascii().contains(key)) }
}

fn Hall.count_talk(edit self, room_name: Str, line: Str, now: MonotonicTime) {
  // Editing the venue copies its room, which a flood of refused lines shouldn't cost.
  var allowance = @venues.at(room_name).talk_left else Bucket.full(talk_limit, now)
  decision = allowance.try_take_many(talk_limit, now, line.size + "\n".size) catch _ {
    panic("a full allowance covers any line")
  }

  if decision is :wait(_) { fail Refusal.too_much_talk }
  @venues.at_to_edit(room_name).talk_left = allowance
}
