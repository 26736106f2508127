# Protocol

Both sides send frames over TCP. A frame is one letter, the size of its body, and the body. Sizes and
all other numbers are unsigned LEB128 varints, so a number below 128 is one byte. Text is UTF-8. A
field marked `…` takes the rest of the body. A client's body may have up to 65,536 bytes.

## From a client
The first frame is `h`, `j` or `r`, and none of those may come again.

| Letter | Body | Meaning |
|-|-|-|
| `h` | width, height, name… | Host a new session. The screen is 2 to 500 columns by 1 to 200 rows. |
| `j` | invitation (32 bytes), name… | Join a session as a viewer. |
| `r` | invitation (32 bytes), token (32 bytes), number | Resume as the member who has that token. |
| `o` | bytes… | The host's terminal output, split anywhere. |
| `s` | width, height | The host's terminal has a new size. Lines are cropped, and not wrapped again. |
| `c` | repaint | A viewer confirms that it has applied the repaint with this number. |
| `k` | turn, bytes… | Keystrokes, with the number of the turn that they were typed in. |
| `g` | member | Give the keyboard to a member. Its holder may, and the host always may. |
| `p` | row, or nothing | Point at a line, or stop pointing. A viewer's row is on the screen that it last confirmed. |
| `i` | nothing | The host replaces the invitation. It isn't counted in `A`. |
| `a` | nothing | Hold my seat if I drop. Any member may send it, repeatedly. |
| `q` | nothing | Leave now, with the goodbye `left`. |

A name has 1 to 64 bytes, and no control characters or others that aren't safe to print. A number may
take up to ten bytes and 64 bits, and one in `c`, `k`, `g`, `p` or `r` may be up to 2^56.

To leave, send `q` and read to the end. Without a token, closing your sending side does as well as `q`.
If you just close the connection, TCP may discard your last output or keystrokes.

## From the server
| Letter | Body | Meaning |
|-|-|-|
| `W` | member, invitation… | Welcome. `member` is your number, and the host's is 0. It's sent again when the invitation is replaced. |
| `A` | count, token… | Answers each `a`. The count is how many of your `o`, `s`, `k` and `g` frames have been carried out or refused. The token has 32 bytes, never changes, and is told only to you. |
| `M` | for each member: number, size of name, name | Who is here. Names needn't differ, but a number is never used again. |
| `D` | members' numbers, ascending | Who is away. It's only for members with a token, and is sent whenever the list differs from the last one on that connection, which starts empty. |
| `R` | number, repaint… | A repaint, for a viewer. They're numbered from 1, and the next is sent only once this one is confirmed. |
| `T` | member, turn | Who holds the keyboard. The host does at first, and when its holder leaves. Each handover starts a new turn. |
| `K` | bytes… | Keystrokes, for the host. They include the host's own `k` frames. |
| `P` | for each pointer: member, row | All the pointers, whenever they change. A viewer's rows are on the screen of the last repaint that it was sent. |
| `N` | reason… | A request was refused, and changed nothing. The connection stays open. |
| `B` | reason… | Goodbye. The server closes the connection. A slow client has a minute to read this far, and what it sends meanwhile is ignored. |

The server sends `M` and `T` after the welcome, and again when they change. A client that's behind gets only
the latest. One that reads nothing for a minute while the server has more to send is disconnected.

Keystrokes reach the host only if their sender holds the keyboard and names the current turn. The host
gets all of a turn's keystrokes before any later `T`, and may get some before that turn's own. If 64 KB
of them are waiting for the host, the server stops reading from the typist until there's room.

A host's frames take effect whether or not the host is reading, so its client may use blocking writes.
There are two exceptions, in which later frames wait until the host reads:
- Behind the host's own `k`, if there's no room for it in those 64 KB. That can be so just after
  taking the keyboard during a paste.
- Once 10,000 `A` and `N` frames are waiting for room on the connection.

A handover happens when the server gets to its `g` frame, and keystrokes that were accepted before
then are still delivered. To cut a typist off at once, a host's client sends `g` 0, and drops every
`K` frame until a `T` names member 0. It should send no `k` of its own until then, or that may be
dropped too. If the host has the keyboard already, no `T` comes, and there's nothing to drop.

From when the server gets to an `i`, nobody can join with the old invitation. Every member, the host
too, is sent `W` with the new one, and one who's behind gets only the latest. It may overtake the
answers to earlier frames, but never follows the answer to a later one. Nothing else changes. An `i`
that's refused changes nothing at all.

A pointer follows its line as it scrolls. It isn't shown on a screen that doesn't have that line,
because the line scrolled off, was deleted, or was cleared with the screen.

| Refusal | Why |
|-|-|
| `not_your_turn` | You don't hold the keyboard, or you named another turn. The keystrokes are dropped. |
| `not_yours_to_pass` | You're neither the holder nor the host. |
| `no_such_member` | That member isn't here. |
| `no_such_row` | The row is below your screen, or you haven't confirmed a screen yet. |
| `bad_size` | The host's `s` has a size outside the limits, and the screen keeps the one it had. Such a size in `h`, and any `s` from a viewer, is a bad frame. |
| `server_full` | The server has no memory for the host's `i`. The invitation stays as it was, so try again later. |

| Goodbye | Why |
|-|-|
| `left` | You sent `q`. |
| `replaced` | You've resumed on another connection. Or you closed your sending side behind keys that were still waiting when your time away ran out. |
| `host_left` | The session is over, and you've been sent its last screen. |
| `bad_frame` | A frame was malformed or too large, or isn't one that you may send now. |
| `no_such_session` | The invitation or the token is wrong, the token's member has left, or the host has. |
| `cannot_resume` | The number in `r` isn't one that you can resume from. |
| `session_full` | The session has 64 members. |
| `server_full` | The server has no room for another connection, even to resume, or no memory for the session that your `h` asks for. |
| `timed_out` | You were silent for a minute before your first frame, or partway through a frame. Or you were behind when the host left, and didn't confirm within 30 seconds. |
| `shutting_down` | The server is stopping. |

## Being away
Once you have a token, only `q` or a bad frame makes you leave at once. Any other end of your
connection makes you away, even a timeout or a clean close. You stay in `M`, count toward the 64, keep
your pointer and any turn, and can be given the keyboard. While the host is away, viewers keep the
last screen, and may join, point and pass the keyboard. Keys wait as they do for a slow host.

After 120 seconds away, or the time that the server's `--hold` gives, you leave. That time starts
afresh at each drop.

## Resuming
An `r` gets `W`, with the same member number, and `A`. You're then brought up to date, with `M`, `T`
and any pointers sent afresh. You start with no pointers, so if no `P` comes, there are none. A failed
resume changes nothing.

An old connection that's still open gets `replaced`, and nothing more from it has any effect, apart
from an `r`. The server can't tell which `r` was sent first, so the last to arrive takes the seat, even
from a connection that you gave up on. If so, resume again.

Give the invitation from the last `W` that you read. With your token it works even if it has been
replaced since, until you resume with a later one, and the answer has the latest. A host who dropped
after sending `i`, and isn't told a new invitation, should send it again.

The count in `A` covers all your connections. Resend the `o`, `s`, `k` and `g` frames that came after
it. Part of a frame counts for nothing, and lost refusals aren't sent again.

- A viewer's number is the last repaint that it applied. It must be the last one confirmed, or the
  one awaiting confirmation, which it confirms. The next repaint is the difference from that screen.
  Repaint numbers are never reused, so one may be skipped.
- A viewer may always give 0 instead, and should try that after `cannot_resume`. It then has no
  confirmed screen, so it starts from one with no cells and is sent the whole screen, as a newcomer
  is. Everything else is as in any resume.
- A host's number is how many bytes of keys it has received in the whole session. It's sent the rest,
  ahead of any `T`, and should keep reading while it resends any `k`. The server can go back 1,048,576
  bytes from what it has sent, but not to before the first `A`. The terminal carries on just as it was,
  even partway through a code.

## Repaints
A repaint turns the screen that a viewer last confirmed into the server's. Rows and columns count from
0. It has, in order:

1. The width and the height, and the cursor's row, its column, and 1 if it's visible or else 0.
2. The number of moves, and each move's `from`, `to` and `count`.
3. Patches, to the end of the body. Each is a row, a column, some runs, and a 0.

To apply it, make a new screen of that size. Each row starts as a copy of the same row of the old
screen, except that a move makes the rows `to..to+count` start as the old screen's `from..from+count`.
Moves always read the old screen, and a cell that it doesn't have is a space in the default style. A
new viewer's screen has no cells. Then write each patch's runs from left to right.

A run starts with the number `4 * cells + 2 * is_repeat + has_style`. A style follows if `has_style`
is 1, and otherwise the run has the style of the one before it in this repaint, or at first the
default. Then comes a UTF-8 character for each cell, or just one for them all if `is_repeat` is 1.
U+0000 stands for the second cell of a wide character.

A style is a byte of flags (1 bold, 2 dim, 4 italic, 8 underlined, 16 reversed), the foreground and
the background. A color is the byte 0 for the default, 1 and a byte for its index, or 2 and a byte
each for red, green and blue.

This one scrolls up a line, and writes `ok` and a bold, red `=====` below it:

    80 2 1 7 1   1  1 0 1   1 0  8 'o' 'k'  23 1 1 1 0 '='  0

## The host's output
The output is UTF-8 with these codes, which act as they do in xterm. `CSI` is `ESC [`.

| For | Codes |
|-|-|
| The cursor | BS, HT, CR; `CSI` `A` `B` `C` `D` `E` `F` `G` `H` `Z` `d` `f`; `ESC 7`, `ESC 8`, `CSI s`, `CSI u`; `CSI ?25h`, `CSI ?25l` |
| Colors | `CSI m`, with 16 colors, `38;5;n`, `38;2;r;g;b` and their backgrounds, bold, dim, italic, underlined and reversed |
| Concealing | `CSI 8m`, `CSI 28m` |
| Line drawing | `ESC ( 0`, `ESC ( B` |
| Repeating | `CSI b` |
| Inserting and wrapping | `CSI 4h`, `CSI 4l`; `CSI ?7h`, `CSI ?7l` |
| Erasing and editing | `CSI` `J` `K` `X` `@` `P`; `ESC c` |
| Scrolling | LF, VT, FF; `ESC D`, `ESC E`, `ESC M`; `CSI` `r` `S` `T` `L` `M` |
| The alternate screen | `CSI ?1049h`, `CSI ?1049l` |

Any other code is read to its end and ignored, and so is a sequence with a colon or with more than 32
parameters. Bytes that aren't UTF-8 become U+FFFD. A wide character takes two cells. A combining mark
is kept only if Unicode has one character for it and its letter. Characters that aren't safe to print,
such as those that change the direction of text, are dropped.

- From `CSI 8m` until `CSI 28m` or a reset of the style, a character is drawn as a space in the
  current style, or two if it's wide, and combining marks are dropped.
- From `ESC ( 0` until `ESC ( B`, the 31 characters from backquote to `~` are drawn as
  `◆▒␉␌␍␊°±␤␋┘┐┌└┼⎺⎻─⎼⎽├┤┴┬│≤≥π≠£·`.
- From `CSI 4h` until `CSI 4l`, each character first makes room for itself, as `CSI @` does.
- From `CSI ?7l` until `CSI ?7h`, text that reaches the last column keeps overwriting it, and a wide
  character that doesn't fit is dropped.
- `CSI n b`, straight after a character, writes it n more times. After anything else, such as another
  code or a combining mark, it does nothing.
- `CSI n Z` goes back n tab stops, stopping at the first column.

An n that's 0 or left out is 1, and one over 65,535 is 65,535.

Concealing and line drawing are saved and put back wherever colors are, which is with the cursor and
around the alternate screen. `ESC c` ends both, ends inserting, and turns wrapping on.

Four corner cases may differ from xterm:
- A restored cursor forgets that its line was full.
- The main and the alternate screen share one saved cursor.
- `CSI ?1049l` does nothing on the main screen.
- BEL ends any string, and not just a window's title.
