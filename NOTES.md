# Notes

## Open questions
- **Who may host, and who may watch?** The spec doesn't say. Anyone who can reach the port may host,
  and only someone who has a session's random invitation may join it. The server doesn't encrypt, so
  it belongs behind a tunnel or a VPN. There's no quota, so one person on that network can take every
  connection, and one guest can take every seat and can't be removed. Is that enough?
- **Who may pass the keyboard?** Whoever holds it may, and the host may always take it or give it. A
  `g` frame names no turn, so a delayed one counts if its sender has the keyboard back by then.
- **Do keystrokes that the server accepted just before a handover still reach the host?** They do,
  since they were sent before it. The host gets them before it's told of the handover.
- **When does a host who's behind get the keyboard back?** When the server gets to their `g` frame,
  which waits while a write to them is blocked, as it may be in a large paste. Keys that are typed
  until then still reach them, ahead of the `T`. For an instant cut-off, the host's client has to drop
  the `K` frames between its `g` and that `T`. Should the server cut in sooner?
- **Is the set of terminal codes large enough?** Programs that are run with `TERM=xterm-256color` use
  others, and viewers then see a different screen from the host's, with no warning. The alternative is
  to add these, or to give hosts a terminfo entry without them:
  - Concealed text (`CSI 8 m`) is shown to viewers, though the host can't see it.
  - Repeats (`CSI b`) are dropped, so outside a UTF-8 locale curses' `1000000000` is shown as `10`.
  - Box lines (`ESC ( 0`) are shown as `lqqk`.
  - Insert mode, no-wrap mode, back tab, `CSI ?47h` and colors with a colon are ignored.
- **How exactly should xterm be followed?** These may differ from it, but haven't been compared with
  it. A restored cursor forgets that its line was full, and the two screens share one saved cursor, as
  in tmux and libvterm. `CSI ?1049l` does nothing on the main screen, and BEL ends any string.
- **Should too large a window end the session?** It does, as a bad frame, if the host resizes past 500
  by 200. The alternative is to refuse that frame and keep the old size.

## Rules that must always hold
1. When I apply a repaint to the screen that I last confirmed, I have the server's screen, cell for
   cell.
2. The screen is the same however the host's output was split.
3. A line that scrolled is sent to me as a move, and isn't drawn again.
4. A slow viewer never holds up me or the host.
5. Once the keyboard has left someone, what they type never reaches the host, even if it only arrives
   after they have the keyboard back.
6. What I type while I hold the keyboard reaches the host once, and in order.
7. Nobody sees or types into my session without its invitation.

## Other rules
PROTOCOL.md gives the limits, the timeouts and the terminal codes.
- A viewer gets one repaint for each round trip at most, and never sees the screens in between.
- The host isn't sent repaints, since they have the terminal itself.
- A session can't be resumed. A viewer who reconnects is a new member, and a host who does has a new
  session with a new invitation.
- Giving the keyboard to its holder doesn't start a new turn.
- The host can't remove a viewer, other than by starting a new session.
- A host's bad frame ends the session, and viewers still get all the output that came before it.
- Lines that scroll off the top aren't kept.
- If a line is full when the window is resized, the next character still starts a new line.
