# Notes

## Open questions
- **Who may host, and who may watch?** The spec doesn't say. Anyone who can reach the port may host,
  and only someone who has a session's random invitation may join it. The server doesn't encrypt, so
  it belongs behind a tunnel or a VPN.
- **Who may pass the keyboard?** Whoever holds it may, and the host may always take it or give it.
- **Do keystrokes that the server accepted just before a handover still reach the host?** They do,
  since they were sent before it. The host gets them before it's told of the handover.

## Rules that must always hold
1. When I apply a repaint to the screen that I last confirmed, I have the server's screen, cell for
   cell.
2. The screen is the same however the host's output was split.
3. A line that scrolled is sent to me as a move, and isn't drawn again.
4. A slow viewer never holds up me or the host.
5. Once the keyboard has left someone, what they type never reaches the host, even if it only arrives
   after they have the keyboard back.
6. What I type while I hold the keyboard reaches the host once, and in order.
7. Nobody sees or types into my session without its invitation.

## Other rules
PROTOCOL.md gives the limits, the timeouts and the terminal codes.
- A viewer gets one repaint for each round trip at most, and never sees the screens in between.
- The host isn't sent repaints, since they have the terminal itself.
- A session can't be resumed. A viewer who reconnects is a new member, and a host who does has a new
  session with a new invitation.
- Giving the keyboard to its holder doesn't start a new turn.
- The host can't remove a viewer, other than by starting a new session.
- A host's bad frame ends the session, and viewers still get all the output that came before it.
- Lines that scroll off the top aren't kept.
