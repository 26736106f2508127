// Carries out one member's requests. The host's terminal and each viewer's repaints are worked on
// here, in that member's own task, and the shared session only holds the finished screen.
part participant/saving

import tasks
import server/listener
import ./feed { Feed }
import ./keyboard { Turn, TypingError }
import ./memory { NoMemory }
import ./notices { Refusal, Reply }
import ./progress { Progress }
import ./requests { BadFrame, Keystrokes, Request }
import ./screen { Height, Width }
import ./sent_keys { SentKeys }
import ./session { MemberId, PassError, Session }
import ./sessions { Seat }
import ./terminal { Terminal, after_output, resized }
import ./wire { bodies_in, is_whole }

// Two bytes of output can clear a whole screen, so other tasks get their turn this often.
const output_slice_size = 64

// Blocked keys don't wait forever, since any frame's keys fit once the host has caught up.
claim requests.max_body_size <= keyboard.max_pending_size

pub unique type Participant {
  pub seat: Seat,
  pub readonly feed: Feed,
  pub readonly terminal: Terminal? = none,  // Only the host has one.
  pub readonly has_unpublished_output: Bool = false,
  saved_terminal: Frozen<Terminal>? = none,  // As it was last published, if the host has a token.
  sent_keys: SentKeys = SentKeys(),
  replies: List<Reply> = [],
  count: Int = 0,  // How many `o`, `s`, `k` and `g` frames have been carried out or refused.

  // Keys that the host has no room for yet. They wait, and later requests wait behind them, since a
  // paste with a piece missing could be a different command.
  pub readonly blocked_keys: Keystrokes? = none,
  pub readonly is_quitting: Bool = false,
}
  claim every method except [take_frames, handle] { identical(@feed, old @feed) }
  claim every method except [handle] { @is_quitting == old @is_quitting }

  // Blocked keys are only let go by offering them again, and are kept if there's still no room.
  claim every method except [handle, retry_blocked_keys, type_keys] {
    @blocked_keys == old @blocked_keys
  }

  // Only a request changes the terminal, and the change is owed to the viewers until it's
  // published.
  claim every pub method except [handle] { @terminal == old @terminal }
  claim every method except [publish, answer_with_token, handle] {
    @has_unpublished_output or (not old @has_unpublished_output and @terminal == old @terminal)
  }

  // What's saved as the terminal is the terminal, once its output has been published.
  claim if @saved_terminal is some(saved) {
    @terminal is some(own) and (@has_unpublished_output or own == saved.value)
  }

pub fn admit(first: Request) -> Participant {
  claim before sessions.join(given, _) { first is :join(invitation, _) and given == invitation }
  claim before sessions.resume(given, shown, from) {
    first is :resume(invitation, token, number)
      and given == invitation
      and shown == token
      and from == number
  }

  claim if succeeds and first is :resume(..) {
    any sessions.resume returned resumed { result.has_reached(resumed.1, result.count) }
  }

  claim if succeeds and first is not :resume(..) {
    (result.seat.member == session.host) == (first is :host(..))
      and (result.terminal is not none) == (first is :host(..))
  }

  claim (fails BadFrame(_)) == (first is not :host(..) | :join(..) | :resume(..))

  match first {
    :host(width, height, name) => {
      own = Terminal(width, height)
      (seat, invitation) = sessions.open(name, own.screen)
      Participant { seat, feed: Feed(invitation), terminal: own }
    }
    :join(invitation, name) => Participant {
      seat: sessions.join(invitation, name),
      feed: Feed(invitation),
    }
    :resume(invitation, token, number) => {
      (seat, saved) = sessions.resume(invitation, token, number)
      Participant {
        seat,
        feed: saved.feed,
        terminal: saved.terminal.map(own => own.value),
        saved_terminal: saved.terminal,
        sent_keys: saved.sent_keys,
        count: saved.count,
      }
    }
    else => fail BadFrame {}
  }
}

pub fn Participant.is_host(self) -> Bool { @seat.member == session.host }

// Returns the answer to the request that admitted the member.
pub fn Participant.greeting(self, first: Request) -> List<u8> {
  var frames = notices.welcome(@seat.member, @feed.invitation)
  :resume(_, _, number) = first else return frames
  frames.append(notices.reply(:receipt(@count, @seat.token else panic("a resume has a token"))))
  if @is_host() {
    // Only whole frames reach a host whose connection keeps dropping, so these are no larger than
    // usual.
    missed = @sent_keys.after(number)
    for part in missed.chunks(keyboard.max_pending_size) { frames.append(notices.keys(part)) }
  }

  frames
}

// Returns how many answers `take_frames` has yet to take.
pub fn Participant.reply_count(self) -> Int { @replies.size }

// Returns all that the member has yet to be sent.
pub fn Participant.take_frames(edit self, latest: Session) -> List<u8> {
  // The host is sent all the keys that wait, unchanged, and nobody else is sent any.
  spec waiting = latest.keyboard.pending
  spec is_host = old @seat.member == session.host
  spec has_keys = is_host and waiting.size > 0
  claim if succeeds {
    is_whole(result) and bodies_in(result, 'K') == if has_keys { [waiting] } else { [] }
  }

  // Just those are taken off the queue, so none is sent twice or lost.
  claim Seat.change.calls.size == Int(has_keys)
  claim before Session.mark_keys_delivered(_, count) { count == waiting.size }

  // They're counted, and with a token they're kept.
  claim @sent_keys.total == old @sent_keys.total + if has_keys { waiting.size } else { 0 }
  claim before SentKeys.add(_, keys) { keys == waiting }
  claim SentKeys.add.calls.size == Int(has_keys and old @seat.token is not none)

  // All that the frames say has been saved before they can be sent.
  claim if succeeds and @seat.token is not none {
    any Seat.save(_, saved) returned _ { @has_reached(saved, @count) }
  }

  claim if succeeds {
    @feed.has_told(old @feed, bodies_in(result, 'M'), bodies_in(result, 'T'), latest)
      and @feed.has_told_away(old @feed, bodies_in(result, 'D'), latest, @seat.token is not none)
      and @feed.has_repainted(old @feed, bodies_in(result, 'R'), latest.snapshot, is_host)
      and @feed.has_invited(old @feed, bodies_in(result, 'W'), old @seat.member, latest)
  }

  // This goes ahead of any `A`, so whoever learns their token has had the latest invitation.
  var frames = @feed.tell_invitation(@seat.member, latest)
  spec welcomes = bodies_in(frames, 'W')
  for answer in replace(edit @replies, []) {
    invariant is_whole(frames)
    invariant bodies_in(frames, 'W') == welcomes
    invariant every letter: u8 { letter is 'W' | 'N' | 'A' or bodies_in(frames, letter) == [] }

    frames.append(notices.reply(answer))
  }

  // Keys go first, so that the host never gets any from a turn that they've been told is over.
  typed = latest.keyboard.pending
  if @is_host() and not typed.is_empty() {
    frames.append(notices.keys(typed))
    if @has_token() { @sent_keys.add(typed) } else { @sent_keys.skip(typed.size) }
    @change_and_save(@count, shared => {
      claim Session.mark_keys_delivered.calls.size == 1

      shared.mark_keys_delivered(typed.size)
    })
  }

  frames.append(@feed.catch_up(latest, is_host: @is_host(), has_token: @has_token()))
  @save()
  frames
}

pub fn Participant.handle(edit self, request: Request) {
  proved require @blocked_keys is none
  claim if succeeds { Participant.type_keys.calls.size == Int(request is :keys(_)) }
  claim before Participant.type_keys(_, strokes) { request == :keys(strokes) }
  claim if Session.type_keys failed :host_is_behind {
    succeeds and @blocked_keys is some(strokes) and request == :keys(strokes)
  } else {
    @blocked_keys is none
  }

  // A request is only a bad frame if PROTOCOL.md says that this member may not send it now.
  spec is_host = old @seat.member == session.host
  claim if fails BadFrame(_) {
    match request {
      :host(..) | :join(..) | :resume(..) => true
      :output(_) | :resize(..) | :resize_past_limits | :replace_invitation => not is_host
      :confirm(_) => Feed.confirm returned false
      :keys(_) | :give_keyboard(_) | :point(_) | :stop_pointing | :ask_for_token | :quit => false
    }
  }

  // A resize that's refused is answered and counted, and changes nothing else, here or in the
  // session.
  claim if succeeds and request is :resize_past_limits {
    is_host
      and identical(self, Participant {
        ..old self,
        replies: old @replies + [:refused(:bad_size)],
        count: old @count + 1,
      })
      and Seat.change never called
  }

  // Each `o`, `s`, `k` and `g` is counted once, unless its keys are blocked, and nothing else is.
  spec is_counted =
    request is :output(_) | :resize(..) | :resize_past_limits | :keys(_) | :give_keyboard(_)
  claim if succeeds {
    @count == old @count + Int(is_counted and @blocked_keys is none)
  }

  // A change to the terminal is owed to the viewers until it's published.
  claim @has_unpublished_output
    or (@terminal == old @terminal
      and (not old @has_unpublished_output or Participant.publish called))

  claim if succeeds { @is_quitting == (old @is_quitting or request is :quit) }

  // Each `i` from the host replaces the invitation, and nothing else does. If there's no memory for
  // that, it's refused and changes nothing else.
  spec is_replacing = request is :replace_invitation and is_host
  claim Seat.replace_invitation.calls.size <= Int(is_replacing)
  claim if Seat.replace_invitation failed NoMemory(_) {
    succeeds and identical(self, Participant {
      ..old self,
      replies: old @replies + [:refused(:server_full)],
    })
  } else if succeeds and request is :replace_invitation {
    Seat.replace_invitation returned _
  }

  // No handover or confirmation is passed over.
  claim if succeeds {
    Participant.give_keyboard.calls.size == Int(request is :give_keyboard(_))
  }

  claim before Participant.give_keyboard(_, to) { request == :give_keyboard(to) }
  claim if succeeds and request is :confirm(_) { Feed.confirm returned true }
  claim before Feed.confirm(_, number) { request == :confirm(number) }
  claim if request is not :confirm(_) { identical(@feed, old @feed) }
  claim if succeeds and old @terminal is some(before) {
    @terminal == match request {
      :output(bytes) => after_output(before, bytes)
      :resize(width, height) => resized(before, width, height)
      else => before
    }
  }

  let_others_run()

  // These two are saved as counted, which they can't be ahead of the output that came before them.
  if @has_token() and request is :keys(_) | :give_keyboard(_) { @publish() }
  match request {
    :host(..) | :join(..) | :resume(..) => fail BadFrame {}
    :output(_) | :resize(..) | :resize_past_limits | :replace_invitation
      if not @is_host() => fail BadFrame {}
    :output(bytes) => @write_output(bytes)
    :resize(width, height) => @resize(width, height)
    :resize_past_limits => @refuse(:bad_size)
    :confirm(number) => if not @feed.confirm(number) { fail BadFrame {} }
    :keys(strokes) => @type_keys(strokes)
    :give_keyboard(to) => @give_keyboard(to)
    :point(row) => @point_at(row)
    :stop_pointing => @seat.change(shared => shared.point(@seat.member, none))
    :replace_invitation => @replace_invitation()
    :ask_for_token => @answer_with_token()
    :quit => @is_quitting = true
  }

  if request.is_counted() and @blocked_keys is none { @count += 1 }
}

pub fn Participant.retry_blocked_keys(edit self) {
  claim Participant.type_keys.calls.size == Int(old @blocked_keys is not none)
  claim before Participant.type_keys(_, strokes) { old @blocked_keys == strokes }
  claim @blocked_keys
    == if Session.type_keys failed :host_is_behind { old @blocked_keys } else { none }
  claim if succeeds {
    @count == old @count + Int(old @blocked_keys is not none and @blocked_keys is none)
  }

  @type_keys(@blocked_keys.take() else return)
  if @blocked_keys is none { @count += 1 }
}

fn Participant.type_keys(edit self, strokes: Keystrokes) {
  proved require @blocked_keys is none  // So no keys overtake those, or take their place.

  // The keys are offered once and unchanged, in this member's name and with the turn they gave.
  claim Seat.change.calls.size == 1
  claim before Session.type_keys(_, typed_in, keys) {
    typed_in.holder == old @seat.member and typed_in.number == strokes.turn and keys == strokes.keys
  }

  // The change that queues them also saves them as counted.
  claim before Seat.change(_, saved, _) { (old self).is_saved_by(saved, old @count + 1) }

  // They're kept for another try just if there was no room for them.
  claim if Session.type_keys failed :host_is_behind {
    @blocked_keys == strokes
  } else {
    @blocked_keys is none
  }

  typed_in = Turn { holder: @seat.member, number: strokes.turn }
  @change_and_save(@count + 1, shared => {
    claim Session.type_keys.calls.size == 1

    shared.type_keys(typed_in, strokes.keys)
  }) catch TypingError(e) {
    match e {
      :not_your_turn => @refuse(:not_your_turn)
      :host_is_behind => @blocked_keys = strokes
    }
  }
}

fn Participant.give_keyboard(edit self, to: MemberId) {
  claim before Session.pass_keyboard(_, by, next) { by == old @seat.member and next == to }
  claim Seat.change.calls.size == 1
  claim before Seat.change(_, saved, _) { (old self).is_saved_by(saved, old @count + 1) }

  @change_and_save(@count + 1, shared => {
    claim Session.pass_keyboard.calls.size == 1

    shared.pass_keyboard(@seat.member, to)
  }) catch PassError(e) {
    @refuse(match e {
      :not_yours_to_pass => :not_yours_to_pass
      :no_such_member => :no_such_member
    })
  }
}

// The row is on the screen that the member is looking at, which may have scrolled since.
fn Participant.point_at(edit self, row: Size) {
  found = if @is_host() { @terminal?.screen.line_ids.get(row) } else { @feed.line_at(row) }
  line = found else return @refuse(:no_such_row)
  @seat.change(shared => shared.point(@seat.member, line))
}

fn Participant.write_output(edit self, output: [u8]) {
  claim if succeeds {
    old @terminal is some(before) and @terminal == after_output(before, output)
  }

  edit own = @terminal else panic("the host has a terminal")
  spec start = own
  spec var written: List<u8> = []
  @has_unpublished_output = true
  for slice in output.chunks(output_slice_size) {
    invariant own == after_output(start, written)
    invariant written + _rest.remaining().flat_map(part => part) == output

    proof terminal.split_is_ignored(start, written, slice)
    spec written += slice
    own.write(slice)
    let_others_run()
  }
}

fn Participant.resize(edit self, width: Width, height: Height) {
  edit own = @terminal else panic("the host has a terminal")
  @has_unpublished_output = true
  own.resize(width, height)
}

fn Participant.replace_invitation(edit self) {
  @seat.replace_invitation() catch NoMemory(_) { @refuse(:server_full) }
}

fn Participant.refuse(edit self, reason: Refusal) { @replies.push(:refused(reason)) }

fn let_others_run() {
  if not tasks.yield_now() { fail listener.EndReason.aborted }
}

// Shows the viewers what the host's requests have drawn. It copies the screen, so it's called once
// for all the requests that arrived together.
pub fn Participant.publish(edit self) {
  claim not @has_unpublished_output
  claim if succeeds and old @has_unpublished_output and @terminal is not none {
    Session.show called
  }

  claim before Seat.change(_, saved, _) { (old self).is_saved_by(saved, old @count) }
  claim before Session.show(_, drawn) { old @terminal is some(own) and drawn == own.screen }

  if replace(edit @has_unpublished_output, false) and @terminal is some(own) {
    drawn = Frozen.of(own.screen)
    if @saved_terminal is not none { @saved_terminal = Frozen.of(own) }
    @change_and_save(@count, shared => shared.show(drawn))
  }
}
