# Notes

## Rules that must always hold
1. When I apply a repaint to the screen that I last confirmed, I have the server's screen, cell for
   cell.
2. The screen is the same however the host's output was split.
3. A line that scrolled is sent to me as a move, and isn't drawn again.
4. A slow viewer never holds up me or the host. Nor does a partner's paste hold up what I send as the
   host, other than in the two waits that PROTOCOL.md gives.
5. Once the keyboard has left someone, what they type never reaches the host, even if it only arrives
   after they have the keyboard back.
6. What I type while I hold the keyboard reaches the host once, and in order.
7. Nobody sees or types into my session without its invitation. Once I've replaced it, nobody can join
   with any earlier one, and only the members of my session are told the new one.
8. Nothing that a viewer is sent depends on which characters I concealed, apart from the room that
   they take.
9. A refused resize changes nothing, and the session goes on.
10. I'm always told the latest turn and members.
11. No valid frame of mine is refused as a bad one, and nothing in my output can end my session. The
    one exception is a server whose memory has run out. There's no quota to prevent that, and any frame
    can then end its connection, even one with output.
12. Wherever and however often connections drop, if I resume and resend what wasn't counted, each of
    those frames takes effect once, in order, and the host gets each accepted key once.
13. Nobody takes my seat without my token, and once I've resumed, nothing more from my old connection
    has any effect. The exception is a late `r`: the last one to arrive takes the seat, even if it was
    sent first.
14. While my seat is held, I never need an earlier screen to get it back as a viewer. If I missed a new
    invitation, even as the host, I can resume with my token and the one that I have, and I'm told the
    new one.

## Other rules
These add to README.md and to PROTOCOL.md, which has the frames, the timeouts and the terminal codes.

### Members and invitations
- One guest can take every seat of a session, and the host can't remove a viewer, other than by
  starting a new session.
- The host may replace the invitation as often as memory allows, whoever holds the keyboard. An `i`
  isn't counted even if it's refused.
- A host's bad frame ends the session, and viewers still get all the output that came before it.

### Frames
- A connection that starts with a browser's HTTP request, or with TLS or STUN, gets `bad_frame`.
- A number over 2^56 in `c`, `k`, `g`, `p` or `r` is a bad frame, and not a refusal or `cannot_resume`.
- A `q` waits behind keys that have no room, like any other frame, and its sender gets what they were
  due before `left`.

### The keyboard
- A delayed `g` counts if its sender may pass the keyboard by then.
- Giving the keyboard to its holder doesn't start a new turn.

### Members who aren't reading
- A viewer's frames wait while a write to them is blocked.
- A host's `q`, bad frame or close takes effect while they aren't reading, like their other frames. They
  still get what they were due, and any goodbye comes last.
- Writing doesn't keep a host who reads nothing from being dropped after a minute. That minute starts
  again when their frames begin to wait behind their own keys or their unread answers.

### Being away and resuming
- Only a member with a token can resume. Any other viewer who reconnects is a new member, and any
  other host has a new session with a new invitation.
- Even once the session is over, a member with a token leaves at once only by `q` or a bad frame.
- A typist with a token who closes while their keys wait for room is away from then. The frames that
  had arrived are still carried out as room comes, until they resume or the hold is over.
- A member with a token may resume with a replaced invitation if it was the last that they'd been sent
  when it was replaced, until they resume with a later one. Nothing else counts as having read a `W`.
  Any other invitation is forgotten as it's replaced.

### The screen
- A viewer gets one repaint for each round trip at most, and never sees the screens in between. The
  host gets none, since they have the terminal itself.
- Lines that scroll off the top aren't kept.
- After a resize, the whole window scrolls. An `s` frame with the same size changes nothing.
- If a line is full when the window is resized, the next character still starts a new line, or
  without wrapping goes where the cursor is.
- If wrapping is turned back on while a line is full, the next character starts a new line.
- An ignored or unfinished code before a repeat makes it do nothing, but a resize doesn't.
- Inserting and wrapping aren't saved with the cursor, or put back after the alternate screen.
