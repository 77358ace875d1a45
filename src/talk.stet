// The rules for `say`: what a member may say to their room, and how fast.
part of hall

// Each room has an allowance, in bytes, for talk without a pause. It applies even when nobody
// seems to be behind, since a slow reader's own machine may take in many turns' worth of reading.
const talk_limit: BucketLimit = BucketLimit { n: 256, per: 1s, burst: 4 << 10 }
const pause_in_talk = 1s

fn Hall.say(edit self, edit tx: Tx, seat: Seat, speech: Speech, now: MonotonicTime) {
  // No game, seat, key or alarm changes.
  claim identical(self, Hall {
    ..old self,
    outboxes: @outboxes,
    last_said: @last_said,
    talk_left: @talk_left,
  })

  // It's heard only in the speaker's room, and under their name.
  claim before Outboxes.tell(_, _, client, message) {
    message == "{seat.name} says: {speech}"
      and (old @rooms).get(seat.room) is some(here)
      and any member in here.members { member.client == client }
  }

  // Only the speaker's own key is looked for, so a refusal confirms no guess at another.
  claim (fails :gives_away_key) == not @keeps_key_secret(seat, speech)

  // Nobody can keep someone else from saying a line a second.
  claim if fails
      and @keeps_key_secret(seat, speech)
      and not speech.lower_ascii().contains("says:") {
    (old @last_said).get(seat) is some(last) and now < last + 1s
  }

  claim if fails {
    identical(@outboxes, old @outboxes) and identical(@last_said, old @last_said)
  }

  if @locks.at(seat).has_key_in(speech) { fail Refusal.gives_away_key }

  // Wherever it is in the line, some width of terminal wraps it onto a row of its own.
  if speech.lower_ascii().contains("says:") { fail Refusal.like_someone_else }

  if @last_said.get(seat) is some(last) and now < last + pause_in_talk {
    @count_talk(seat.room, news.quote(seat.name, speech), now)
  }

  @last_said.put(seat, now)
  @report(edit tx, seat, :said(speech))
}

spec fn Hall.keeps_key_secret(self, seat: Seat, speech: Speech) -> Bool {
  lock = @locks.get(seat) else return true
  every key: Text { not (lock.fits(key) and speech.lower_ascii().contains(key)) }
}

fn Hall.count_talk(edit self, room_name: Str, line: Str, now: MonotonicTime) {
  edit allowance = @talk_left.get_or_insert(room_name, Bucket.full(talk_limit, now))
  decision = allowance.try_take_many(talk_limit, now, line.size + "\n".size) catch _ {
    panic("a full allowance covers any line")
  }

  if decision is :wait(_) { fail Refusal.too_much_talk }
}
