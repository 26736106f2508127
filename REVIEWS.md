# Reviews

## 2027-01-07, at 2ed8d8b
Two bugs, both narrow. Everything was tried on the built server, with a client of my own.

### Bugs
1. **A late `r` from an abandoned connection can cost a viewer their seat.**
   - Input: Bea has a token and the keyboard, confirms repaint 1, and drops. Ana writes `x`. Bea sends
     `r` with 1 on connection A, where it's delayed, as in a stalled tunnel. She gives up on A, resumes
     with 1 on B, and applies repaint 2. A's `r` and its close then reach the server, just ahead of
     her `c` 2.
   - Right: B carries on, since "once I've resumed, nothing more from my old connection has any effect"
     (rule 13). At the least she can resume with 2, "the last repaint that it applied" (PROTOCOL.md).
   - Seen: B gets `replaced`, and Bea is shown as away. Her `r` with 2 gets `cannot_resume`, and so
     does one with 0. Only 1 works, and a client has no reason to have kept that screen. She has to
     join as a stranger, while her old seat holds the keyboard.
2. **A host's first output can end the session, if it looks like an HTTP request.**
   - Input: `h` with 80 by 50 and the name `ana.ferreira.consultores-do-porto`. Bea joins. The host's
     next frame is an `o` with `GET /api/customers/1234 HTTP/1.1`, CR, LF, `$` and a space.
   - Right: Bea sees that text. The frames are valid (rule 11), and the same output is shown when the
     name is `Ana` or the height is 24.
   - Seen: the host is closed with no goodbye, and Bea gets `host_left` and no repaint. The log says
     "a session started with HTTP, TLS or STUN". So it goes with `Ana Ferreira-dos-Santos-e-Silva` and
     `/api/customers/1234/orders/5 HTTP/1.1`, CR, LF. I only saw it with names of 30 bytes or more.

### For the owner to decide
- **Should there be a quota on sessions?** NOTES.md says that there's none. With `STET_MEMORY=1G`, a
  stranger filled the memory by 183 connections in turn, each with an `h` of 500 by 200, an `a` and a
  close. The next `h` then panicked, and so did an `i` from another host who had a token. Each was
  reset with no goodbye, so that host couldn't shut the door. Typing and output carried on.
- **Should `g` and `i` wait behind a paste?** NOTES.md says that they do. Bea pasted 12 MB to a host
  who wasn't reading, and the host sent `g` 0 and `i`. Three seconds later Cid joined with the old
  invitation, and was later told the new one. The host was still sent 480,000 bytes of the paste.
- **May a slow host be dropped while they're still reading?** PROTOCOL.md drops one who "reads nothing
  for a minute". One who read 1,000 bytes a second of that paste was reset after 62 s, which ends the
  session if they have no token. At 4,000 they weren't. It's how the server library times writes.
- **Should a resume always send `P`?** If the last pointer is put away while Bea is away, she gets no
  `P` on resuming. PROTOCOL.md doesn't tell her to clear the pointers, so she may go on showing it.
- **Should more codes conceal?** Viewers see the text after `CSI 4:3;8m` and `CSI 38;5;256;8m`, as you
  decided. They also see it after U+009B `8m`, which is `CSI 8m` in its one-character form, and after
  `CSI 8m`, `CSI ?1048h`, `CSI m`, `CSI ?1048l`, which saves and restores concealing.

### Tried, and found right
- The text of vim, less, bash and top, against tmux. Also about 900 random mixes of codes, which
  differed from tmux only on a full line, at `CSI L` and `M`, and at an unpaired `CSI ?1049`. There was
  no xterm here to settle those.
- 2,900 random drops and resumes of a host and a typist, among `i` frames, pastes and split output.
- Typists who close, reset or quit behind held keys. Frames that are pipelined, malformed or sent a
  byte a second. A viewer who reads slowly, and one who is idle, for over two minutes. A restart.
- Floods of `p`, `a`, `k`, `s` and output on the largest screen, which delayed nobody by over 10 ms.
- 63 viewers with two different largest screens each, 20,000 sessions whose holds end, and 21,000
  viewers in turn in one session.

## 2027-01-07, at d7c4a9f
One more bug, which takes a paste of some megabytes. The server is the same as in the review above, so
I looked where that didn't. Everything was tried on the built server, with a client of my own.

### Bugs
1. **A large paste into a program that prints a lot deadlocks the host with the server, and ends the
   session.**
   - Input: Ana hosts 80 by 24, and her client is one loop. It reads a `K`, feeds it to `od -c` on a
     pty, and sends what's printed with blocking writes. Bea has the keyboard, and pastes 6 MB as 100
     `k` frames, each with 1,000 lines of 60 bytes. A host with no pty who answers each `K` by writing
     it ten times does as well: 6 MB deadlocked, and so did 3 MB in four runs of five.
   - Right: the paste arrives whole (rule 6), in about three seconds. It does if Ana's client takes in
     keys without limit, but PROTOCOL.md doesn't ask that of a host. It only says that the server stops
     reading from a typist, and Ana stopped reading only because the server wouldn't take her output.
   - Seen: after about two seconds neither side reads, each with hundreds of KB or more waiting for it.
     A minute later Ana is reset with no goodbye, with under half of the paste, and viewers get
     `host_left`. A token doesn't help, since her `r` gets `cannot_resume`. NOTES.md says that a host's
     frame waits during a paste, but not that the wait may never end. 12 MB into `cat` was fine.

### For the owner to decide
- **Should a full server let a member resume?** With `STET_MEMORY=1G` it takes 64 connections, which is
  one full session, and with 256M it takes 16. An `r` then gets `server_full` while the member's own
  old connection has the place, as it does after a silent drop. That goes for the host too. README.md
  doesn't say how much memory a connection needs.
- **Should a taller window bring lines back?** NOTES.md says that lines which scroll off aren't kept,
  but the host's terminal may keep them. Ana writes `line 1` to `line 8` and a prompt on 20 by 4, and
  grows to 20 by 7. Her tmux then starts at `line 3`, and viewers' screens at `line 6`. She points at
  row 1, which is `line 4`, and they're shown the pointer on `line 7`, with no warning.
- **Should one guest be able to delay a slow host's keys?** PROTOCOL.md says that a client who's behind
  gets only the latest, but `M` and `P` frames pile up in the socket. A guest joined and left a session
  of 53 for 20 s, and a key then took 93 s to reach a host who read 4,000 bytes a second. A guest who
  kept moving their pointer made it 22 s, at 8,000. The host can't remove such a guest.
- **Whose widths count?** PROTOCOL.md doesn't say which characters are wide. `☰` (U+2630) takes two
  cells here and one in glibc 2.36 and tmux, so the rest of its line is a column off. The other
  differences from glibc are in rare characters, such as U+0600 and U+3248.

### Tried, and found right
- Colors and attributes against tmux, in 400 random mixes with saved cursors and the alternate screen.
  Portuguese with combining accents, and shrinking with a saved cursor or under an editor.
- The widths of 88,000 characters against glibc, apart from those above.
- Keys held for 75 to 100 s for a host who is away, with part of a frame or 12 MB behind them. A stream
  that's always partway through a frame, and a largest frame that takes two minutes.
- The last screen for a viewer who reads 3,000 bytes a second. Each member's goodbye at a shutdown.
- Joining while eight hosts flood, and Ctrl-C in a full session during a flood, all within 12 ms.
- 3,000 mixes of size, name and first output, with a typist who closes straight after typing.
- 16,000 sessions with an `i`, a reset and a resume, which left no memory or socket behind.
- The example in README.md.
