# Reviews

## 2027-01-07, at 2ed8d8b
Two bugs, both narrow. Everything was tried on the built server, with a client of my own.

### Bugs
1. **A late `r` from an abandoned connection can cost a viewer their seat.**
   - Input: Bea has a token and the keyboard, confirms repaint 1, and drops. Ana writes `x`. Bea sends
     `r` with 1 on connection A, where it's delayed, as in a stalled tunnel. She gives up on A, resumes
     with 1 on B, and applies repaint 2. A's `r` and its close then reach the server, just ahead of
     her `c` 2.
   - Right: B carries on, since "once I've resumed, nothing more from my old connection has any effect"
     (rule 13). At the least she can resume with 2, "the last repaint that it applied" (PROTOCOL.md).
   - Seen: B gets `replaced`, and Bea is shown as away. Her `r` with 2 gets `cannot_resume`, and so
     does one with 0. Only 1 works, and a client has no reason to have kept that screen. She has to
     join as a stranger, while her old seat holds the keyboard.
2. **A host's first output can end the session, if it looks like an HTTP request.**
   - Input: `h` with 80 by 50 and the name `ana.ferreira.consultores-do-porto`. Bea joins. The host's
     next frame is an `o` with `GET /api/customers/1234 HTTP/1.1`, CR, LF, `$` and a space.
   - Right: Bea sees that text. The frames are valid (rule 11), and the same output is shown when the
     name is `Ana` or the height is 24.
   - Seen: the host is closed with no goodbye, and Bea gets `host_left` and no repaint. The log says
     "a session started with HTTP, TLS or STUN". So it goes with `Ana Ferreira-dos-Santos-e-Silva` and
     `/api/customers/1234/orders/5 HTTP/1.1`, CR, LF. I only saw it with names of 30 bytes or more.

### For the owner to decide
- **Should there be a quota on sessions?** NOTES.md says that there's none. With `STET_MEMORY=1G`, a
  stranger filled the memory by 183 connections in turn, each with an `h` of 500 by 200, an `a` and a
  close. The next `h` then panicked, and so did an `i` from another host who had a token. Each was
  reset with no goodbye, so that host couldn't shut the door. Typing and output carried on.
- **Should `g` and `i` wait behind a paste?** NOTES.md says that they do. Bea pasted 12 MB to a host
  who wasn't reading, and the host sent `g` 0 and `i`. Three seconds later Cid joined with the old
  invitation, and was later told the new one. The host was still sent 480,000 bytes of the paste.
- **May a slow host be dropped while they're still reading?** PROTOCOL.md drops one who "reads nothing
  for a minute". One who read 1,000 bytes a second of that paste was reset after 62 s, which ends the
  session if they have no token. At 4,000 they weren't. It's how the server library times writes.
- **Should a resume always send `P`?** If the last pointer is put away while Bea is away, she gets no
  `P` on resuming. PROTOCOL.md doesn't tell her to clear the pointers, so she may go on showing it.
- **Should more codes conceal?** Viewers see the text after `CSI 4:3;8m` and `CSI 38;5;256;8m`, as you
  decided. They also see it after U+009B `8m`, which is `CSI 8m` in its one-character form, and after
  `CSI 8m`, `CSI ?1048h`, `CSI m`, `CSI ?1048l`, which saves and restores concealing.

### Tried, and found right
- The text of vim, less, bash and top, against tmux. Also about 900 random mixes of codes, which
  differed from tmux only on a full line, at `CSI L` and `M`, and at an unpaired `CSI ?1049`. There was
  no xterm here to settle those.
- 2,900 random drops and resumes of a host and a typist, among `i` frames, pastes and split output.
- Typists who close, reset or quit behind held keys. Frames that are pipelined, malformed or sent a
  byte a second. A viewer who reads slowly, and one who is idle, for over two minutes. A restart.
- Floods of `p`, `a`, `k`, `s` and output on the largest screen, which delayed nobody by over 10 ms.
- 63 viewers with two different largest screens each, 20,000 sessions whose holds end, and 21,000
  viewers in turn in one session.
