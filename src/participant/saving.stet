// What's saved for a member who has a token, and when. Their Progress is saved:
// - first by `answer_with_token`;
// - then by `change_and_save`, in the same step as each effect that mustn't happen twice, which is
//   publishing output, queuing keys, a handover or taking keys off the queue;
// - and by `save`, before they're sent any batch of frames.
// Nothing is saved for a member without a token.
part of participant

fn Participant.has_token(self) -> Bool { @seat.token is not none }

fn Participant.answer_with_token(edit self) {
  claim @terminal == old @terminal
  claim @has_unpublished_output == old @has_unpublished_output or Participant.publish called
  claim if succeeds {
    @seat.token is some(token)
      and @replies == old @replies + [:receipt(old @count, token)]
      and (old @seat.token else token) == token
  }

  if @seat.token is some(known) { return @replies.push(:receipt(@count, known)) }
  @publish()
  @saved_terminal = @terminal.map(own => Frozen.of(own))
  token = @seat.issue_token(@progress_at(@count))
  @replies.push(:receipt(@count, token))
}

// Changes the session, and with that saves `count` frames as carried out.
fn Participant.change_and_save<E>(self, count: Int, f: pure fn(edit Session) fails E) {
  @seat.change(if @has_token() { @progress_at(count) } else { none }, f)
}

fn Participant.save(self) {
  if @has_token() { @seat.save(@progress_at(@count)) }
}

fn Participant.progress_at(self, count: Int) -> Progress {
  // Or it would count output that it doesn't have.
  require not @has_unpublished_output and (@terminal is none or @saved_terminal is not none)
  claim @has_reached(result, count)

  Progress { count, feed: @feed, terminal: @saved_terminal, sent_keys: @sent_keys }
}

// The progress has that count, and is otherwise just where the member is.
spec fn Participant.has_reached(self, progress: Progress, count: Int) -> Bool {
  progress.count == count
    and identical(progress.feed, @feed)
    and progress.sent_keys == @sent_keys
    and match progress.terminal {
      some(saved) => @terminal == saved.value
      none => @terminal is none
    }
}

// If the member has a token, this has their progress with that count.
spec fn Participant.is_saved_by(self, progress: Progress?, count: Int) -> Bool {
  @seat.token is none or (progress is some(made) and @has_reached(made, count))
}
