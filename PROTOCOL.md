# Protocol

Both sides send frames over TCP. A frame is one letter, the size of its body, and the body. Sizes and
all other numbers are unsigned LEB128 varints, so a number below 128 is one byte. Text is UTF-8. A
field marked `…` takes the rest of the body. A client's body may have up to 65,536 bytes.

## From a client
The first frame is `h` or `j`, and neither may come again.

| Letter | Body | Meaning |
|-|-|-|
| `h` | name… | Host a new session. |
| `j` | invitation (32 bytes), name… | Join a session as a viewer. |

A name has 1 to 64 bytes, and no control characters.

## From the server
| Letter | Body | Meaning |
|-|-|-|
| `W` | member, invitation… | Welcome. `member` is your number, and the host's is 0. |
| `M` | for each member: number, size of name, name | Who is here. Names needn't differ, but a number is never used again. |
| `B` | reason… | Goodbye. The server closes the connection. |

The server sends `M` after the welcome, and again when it changes. A client that's behind gets only
the latest.

| Goodbye | Why |
|-|-|
| `host_left` | The session is over. |
| `bad_frame` | A frame was malformed or too large, or isn't one that you may send now. |
| `no_such_session` | The invitation is wrong, or the host has left. |
| `session_full` | The session has 64 members. |
| `server_full` | The server has no room for another connection. |
| `timed_out` | You were silent for a minute before your first frame, or partway through a frame. |
| `shutting_down` | The server is stopping. |
