# Notes

## Open questions
- **Should sessions that are already open be kept from using up the last of the memory?** Only `h` and
  `i` are refused, and early, to leave the others room. But there's no quota, so those can still grow,
  by resizing or by viewers who hold old screens. If they use up that room, any frame can end its
  connection, and that includes output, despite rule 16. Ruling it out takes a quota, or setting aside
  the worst case for each session, which is about 300 MB.

## Rules that must always hold
1. When I apply a repaint to the screen that I last confirmed, I have the server's screen, cell for
   cell.
2. The screen is the same however the host's output was split.
3. A line that scrolled is sent to me as a move, and isn't drawn again.
4. A slow viewer never holds up me or the host.
5. Once the keyboard has left someone, what they type never reaches the host, even if it only arrives
   after they have the keyboard back.
6. What I type while I hold the keyboard reaches the host once, and in order.
7. Nobody sees or types into my session without its invitation.
8. Nothing that a viewer is sent depends on which characters I concealed, apart from the room that
   they take.
9. A refused resize changes nothing, and the session goes on.
10. I'm always told the latest turn and members.
11. No valid frame of mine is refused as a bad one.
12. Wherever and however often connections drop, if I resume and resend what wasn't counted, each of
    those frames takes effect once, in order, and the host gets each accepted key once.
13. Nobody takes my seat without my token, and once I've resumed, nothing more from my old connection
    has any effect. The exception is a late `r`: the last one to arrive takes the seat, even if it was
    sent first.
14. Once I've replaced the invitation, nobody can join with any earlier one.
15. Only the members of my session are told the new one.
16. Nothing in my output can end my session.
17. While my seat as a viewer is held, I never need an earlier screen to get it back.
18. A partner's paste never holds up what I send as the host, other than in the two waits that
    PROTOCOL.md gives.
19. If I missed a new invitation, even as the host, I can resume with my token and the one that I have,
    and I'm told the new one. A `j` never works with it.

## Other rules
PROTOCOL.md gives the limits, the timeouts and the terminal codes.
- Anyone who reaches the port may host, with no quota, so one person can take every connection, and
  one guest every seat. Sessions whose hosts are away take no connection, so only memory limits them.
  The server belongs behind a tunnel.
- A connection that starts with a browser's HTTP request, or with TLS or STUN, gets `bad_frame`.
- The holder or the host passes the keyboard. A delayed `g` counts if its sender may pass it by then.
- A handover happens when the server gets to its frame, and keys that were accepted before then are
  delivered.
- A host's `q`, bad frame or close takes effect while they aren't reading, like their other frames. They
  still get what they were due, and any goodbye comes last.
- Writing doesn't keep a host who reads nothing from being dropped after a minute. That minute starts
  again when their frames begin to wait behind their own keys or their unread answers.
- A viewer's frames wait while a write to them is blocked.
- A host who resumes can go back 1,048,576 bytes from the keys that were sent, and no further, and
  hosts don't confirm keys. So one who stalls during a larger paste may get `cannot_resume`, and the
  session then ends with their hold.
- The four corner cases in PROTOCOL.md stay, though they may differ from xterm. Codes that it doesn't
  list are ignored.
- A viewer gets one repaint for each round trip at most, and never sees the screens in between.
- The host isn't sent repaints, since they have the terminal itself.
- Only a member with a token can resume. Any other viewer who reconnects is a new member, and any
  other host has a new session with a new invitation.
- A member with a token leaves at once only by `q` or a bad frame. Any other end of their connection
  makes them away, until they resume or the hold is over. That's so even once the session is over.
- A `q` waits behind held keys, like any other frame, and its sender gets what they were due before
  `left`.
- A typist with a token who closes while their keys are held is away from then. The frames that had
  arrived are still carried out as room comes, until they resume or the hold is over.
- An ignored sequence doesn't conceal, so viewers see the text after `CSI 4:3;8m` or `CSI 38;5;256;8m`.
- A number over 2^56 in `c`, `k`, `g`, `p` or `r` is a bad frame, and not a refusal or `cannot_resume`.
- Giving the keyboard to its holder doesn't start a new turn.
- The host can't remove a viewer, other than by starting a new session. Anyone who joined before an
  `i` stays, and is told the new invitation.
- The host may replace the invitation as often as memory allows, whoever holds the keyboard. It changes
  nothing else, and isn't counted, even if it's refused.
- A member with a token may resume with a replaced invitation if it was the last that they'd been sent
  when it was replaced, until they resume with a later one. Nothing else counts as having read a `W`.
- Such an invitation is remembered until the session is gone, so only memory limits how many there
  are. Any other is forgotten as it's replaced.
- A host's bad frame ends the session, and viewers still get all the output that came before it.
- Lines that scroll off the top aren't kept.
- After a resize, the whole window scrolls. An `s` frame with the same size changes nothing.
- If a line is full when the window is resized, the next character still starts a new line, or
  without wrapping goes where the cursor is.
- If wrapping is turned back on while a line is full, the next character starts a new line.
- An ignored or unfinished code before a repeat makes it do nothing, but a resize doesn't.
- Inserting and wrapping aren't saved with the cursor, or put back after the alternate screen.
