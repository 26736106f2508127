# Notes

## Open questions
- **Should a code that's otherwise ignored still conceal?** A sequence with a colon or more than 32
  parameters is ignored whole, and so is whatever follows a malformed color. So after `CSI 4:3;8m` or
  `CSI 38;5;256;8m`, viewers see text that the host's terminal may hide. That's left as built, since
  other codes are to stay ignored. The alternative is to look for an 8 in those too.
- **Is a frame with a huge number valid?** A `k`, `g` or `p` with a number over 2^56 is a bad frame, as
  built, and PROTOCOL.md says so. The alternative is the refusal that any other wrong turn, member
  or row gets.

## Rules that must always hold
1. When I apply a repaint to the screen that I last confirmed, I have the server's screen, cell for
   cell.
2. The screen is the same however the host's output was split.
3. A line that scrolled is sent to me as a move, and isn't drawn again.
4. A slow viewer never holds up me or the host.
5. Once the keyboard has left someone, what they type never reaches the host, even if it only arrives
   after they have the keyboard back.
6. What I type while I hold the keyboard reaches the host once, and in order.
7. Nobody sees or types into my session without its invitation.
8. Nothing that a viewer is sent depends on which characters I concealed, apart from the room that
   they take.
9. A refused resize changes nothing, and the session goes on.
10. I'm always told the latest turn and members.
11. No valid frame of mine is refused as a bad one.

## Other rules
PROTOCOL.md gives the limits, the timeouts and the terminal codes.
- Anyone who reaches the port may host, with no quota, so one person can take every connection, and
  one guest every seat. The server belongs behind a tunnel.
- The holder or the host passes the keyboard. A delayed `g` counts if its sender may pass it by then.
- A handover happens when the server gets to its frame, and keys that were accepted before then are
  delivered. A host's frame waits while a write to them is blocked, as it may be in a large paste.
- The four corner cases in PROTOCOL.md stay, though they may differ from xterm. Codes that it doesn't
  list are ignored.
- A viewer gets one repaint for each round trip at most, and never sees the screens in between.
- The host isn't sent repaints, since they have the terminal itself.
- A session can't be resumed. A viewer who reconnects is a new member, and a host who does has a new
  session with a new invitation.
- Giving the keyboard to its holder doesn't start a new turn.
- The host can't remove a viewer, other than by starting a new session.
- A host's bad frame ends the session, and viewers still get all the output that came before it.
- Lines that scroll off the top aren't kept.
- After a resize, the whole window scrolls. An `s` frame with the same size changes nothing.
- If a line is full when the window is resized, the next character still starts a new line, or
  without wrapping goes where the cursor is.
- If wrapping is turned back on while a line is full, the next character starts a new line.
- An ignored or unfinished code before a repeat makes it do nothing, but a resize doesn't.
- Inserting and wrapping aren't saved with the cursor, or put back after the alternate screen.
