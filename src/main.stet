// mirror --listen HOST:PORT [--hold SECONDS]
//
// Turns a host's terminal output into a screen that their partners share. See PROTOCOL.md.

import cli
import net
import tasks
import server/listener
import ./intake
import ./memory
import ./participant
import ./session
import ./sessions { Sessions }
import ./talk

// There's no other way to type, to pass the keyboard or to take keys than these, which have claims.
claim never uses session.Session.type_keys except [participant.Participant.type_keys]
claim never uses session.Session.pass_keyboard except [participant.Participant.give_keyboard]
claim never uses session.Session.mark_keys_delivered except [participant.Participant.take_frames]

// Nor to replace an invitation.
claim never uses session.Session.replace_invitation except [sessions.Seat.replace_invitation]
claim never uses sessions.Seat.replace_invitation except [participant.Participant.handle]

// Nor is there another way to take input, or to carry out a request.
claim never uses listener.Connection.skip except [intake.take_request]
claim never uses participant.Participant.handle except [intake.handle_buffered]

// Adding a row panics when memory is nearly full, so the methods that may add one need room first.
claim before sessions.State.open inside sessions.open { last memory.has_room_for returned true }

claim before sessions.State.replace_invitation inside sessions.Seat.replace_invitation {
  last memory.has_room_for returned true
}

type HoldSeconds = Int where 1 <= it <= 3600

data Options is cli.Cli {
  listen: net.Address,      // where hosts and viewers connect
  hold: HoldSeconds = 120,  // how many seconds a member who is away keeps their seat
}

// The exit code is 2 for a bad option, and 1 for any other failure.
fn main() {
  Options { listen: address, hold } = cli.read<Options>("mirror")
  with Sessions = sessions.new() {
    has_listened = listener.serve(
      address.host,
      address.port,
      talk.options,
      port => Console.line("listening on {address.line_with_port(port)}"),
      connection => talk.handle_connection(edit connection),
      talk.send_goodbye,
      background: () => {
        _ = tasks.all(
          () => sessions.remove_overdue_members(Duration.from_seconds(hold)),
          sessions.forget_invitations,
        )
      },
    )
    if not has_listened { tasks.quit(1) }
  }
}
