// What one member has been told. Nothing is queued for a member: whenever their connection can take
// more, they're sent the difference between this and the session, however much they've missed.
import ./keyboard { Turn }
import ./notices
import ./repaint
import ./screen { LineId, Screen }
import ./session { Member, Pointer, Session, Snapshot }
import ./wire { bodies_in, is_whole }

// A viewer has one repaint on its way at most, so each is paced by their own connection.
pub type Feed {
  wants_repaints: Bool,  // The host has a terminal of their own.
  members: List<Member> = [],
  turn: Turn? = none,
  pointers: List<Pointer> = [],
  confirmed: Snapshot? = none,
  unconfirmed: Snapshot? = none,
  repaint_count: Int = 0,
}

pub fn Feed.new(wants_repaints: Bool) -> Feed { Feed { wants_repaints } }

// Returns the frames that bring the member up to date.
pub fn Feed.catch_up(edit self, latest: Session) -> List<u8> {
  claim is_whole(result) and bodies_in(result, 'K') == []

  var frames = List<u8>()
  if @members != latest.members {
    @members = latest.members
    frames.append(notices.members(@members))
  }

  if @turn != latest.keyboard.turn {
    @turn = latest.keyboard.turn
    frames.append(notices.turn(latest.keyboard.turn))
  }

  if @unconfirmed is none and not @has_sent(latest.snapshot) {
    frames.append(@start_repaint(latest.snapshot))
  }

  // A viewer who is behind sees each pointer on the row where they have its line.
  shown = @unconfirmed else @confirmed else latest.snapshot
  pointers = latest.pointers_on(shown.screen)
  if @pointers != pointers {
    @pointers = pointers
    frames.append(notices.pointers(pointers))
  }

  frames
}

fn Feed.start_repaint(edit self, latest: Snapshot) -> List<u8> {
  difference = match @confirmed {
    some(confirmed) => repaint.between(confirmed.screen, latest.screen)
    none => repaint.between(Screen(latest.screen.width, latest.screen.height()), latest.screen)
  }

  @unconfirmed = latest
  @repaint_count += 1
  notices.repaint(@repaint_count, difference)
}

// Returns whether the member needs no more repaints to reach that snapshot.
pub fn Feed.has_sent(self, snapshot: Snapshot) -> Bool {
  not @wants_repaints or (@unconfirmed?.version else @confirmed?.version) == snapshot.version
}

// Returns false if that isn't the repaint that's waiting to be confirmed.
pub fn Feed.confirm(edit self, number: Int) -> Bool {
  if @unconfirmed is none or number != @repaint_count { return false }
  @confirmed = @unconfirmed.take()
  true
}

// Returns the line on that row of the screen that the viewer last confirmed.
pub fn Feed.line_at(self, row: Size) -> LineId? { (try @confirmed).screen.line_ids.get(row) }
