// Carries out one member's requests. The host's terminal and each viewer's repaints are worked on
// here, in that member's own task, and the shared session only holds the finished screen.
import tasks
import server/listener
import ./feed { Feed }
import ./requests { BadFrame, Request }
import ./sessions { Seat }
import ./terminal { Terminal }

// Two bytes of output can clear a whole screen, so other tasks get their turn this often.
const output_slice_size = 64

pub unique type Participant {
  pub seat: Seat,
  pub feed: Feed,
  terminal: Terminal? = none,  // Only the host has one.
  has_unpublished_output: Bool = false,
}

pub fn admit(first: Request) -> Participant {
  match first {
    :host(width, height, name) => {
      own = Terminal(width, height)
      seat = sessions.open(name, own.screen)
      Participant { seat, feed: Feed(wants_repaints: false), terminal: own }
    }
    :join(invitation, name) => Participant {
      seat: sessions.join(invitation, name),
      feed: Feed(wants_repaints: true),
    }
    else => fail BadFrame {}
  }
}

pub fn Participant.handle(edit self, request: Request) {
  match request {
    :host(..) | :join(..) => fail BadFrame {}
    :output(bytes) => @write_output(bytes)
    :confirm(number) => if not @feed.confirm(number) { fail BadFrame {} }
  }
}

fn Participant.write_output(edit self, output: [u8]) {
  edit own = @terminal else fail BadFrame {}
  @has_unpublished_output = true
  for slice in output.chunks(output_slice_size) {
    own.write(slice)
    if not tasks.yield_now() { fail listener.EndReason.aborted }
  }
}

// Shows the viewers what the host's requests have drawn. It copies the screen, so it's called once
// for all the requests that arrived together.
pub fn Participant.publish(edit self) {
  if replace(edit @has_unpublished_output, false) and @terminal is some(own) {
    drawn = Frozen.of(own.screen)
    @seat.change(shared => shared.show(drawn))
  }
}
