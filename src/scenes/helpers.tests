// The steps that scenes share. Each connection is named after its member.
import server/scenarios { close }
import ../client { Notice, frame, give, receive, resumption, send }
import ../viewer { Viewer }

pub const no_session: List<Notice> = [:goodbye("no_such_session")]

pub const both: Notice = :members([(0, "ana"), (1, "bea")])

// Opens a session, and returns its invitation.
pub fn host(name: Str, width: Int = 8, height: Int = 3) -> Text {
  [:welcome(0, invitation), ..] =
    send(name, frame('h', [width, height], name)) else panic("no welcome")
  invitation
}

pub fn join(name: Str, invitation: Str) -> List<Notice> {
  send(name, frame('j', [], "{invitation}{name}"))
}

// Joins, and returns the screen once its one repaint is confirmed.
pub fn watch(name: Str, invitation: Str) -> Viewer {
  var viewer = Viewer {}
  expect viewer.follow(name, join(name, invitation)) == 1
  viewer
}

pub fn output(name: Str, text: Str) { _ = send(name, frame('o', [], text)) }

// Draws 500 by 200 cells in alternating colors. Their repaint blocks a viewer who isn't reading,
// since it's several times what a connection buffers, and each write by a test reads only that.
pub fn fill_largest_screen(name: Str) {
  for _ in 0..20 { output(name, "\u{1b}[31ma\u{1b}[32mb".repeat(2500)) }
}

// Sends `a`, and returns the token in the answer.
pub fn ask_for_token(name: Str) -> Text {
  for notice in send(name, frame('a')) {
    if notice is :receipt(_, token) { return token }
  }

  panic("no token")
}

// Sends `i` for a host who has nothing unread, and returns the new invitation.
pub fn reinvite(name: Str) -> Text {
  [:welcome(0, invitation)] = send(name, frame('i')) else panic("not just a welcome")
  expect invitation.size == 32
  invitation
}

pub fn keys_in(notices: [Notice]) -> Text {
  notices.filter_map(notice => if notice is :keys(typed) { copy typed } else { none }).join("")
}

// A session that Ana hosts, with Bea's screen and any tokens by their members' names.
pub data Pairing { invitation: Text, bea: Viewer, tokens: Map<Text, Text> }

// Ana hosts 20 by 3 and writes `first`. Then Bea joins, and confirms repaint 1.
pub fn start_pairing(first: Str = "", has_tokens: Bool = false) -> ignorable Pairing {
  invitation = host("ana", 20, 3)
  var tokens = Map<Text, Text>()
  if has_tokens { tokens["ana"] = ask_for_token("ana") }
  if not first.is_empty() { output("ana", first) }
  bea = watch("bea", invitation)
  if has_tokens { tokens["bea"] = ask_for_token("bea") }
  _ = receive("ana")
  Pairing { invitation, bea, tokens }
}

// Cid joins such a session as member 2, and Ana gives Bea the keyboard for turn 1.
pub fn start_typing() {
  _ = join("cid", start_pairing().invitation)
  _ = send("ana", give(1))
  for name in ["bea", "cid"] { expect receive(name).last() == :turn(1, 1) }
}

// Sends `r` with that member's token, on the connection that has their name unless `on` is another.
pub fn Pairing.resume(self, member: Str, number: Int, on: Str? = none) -> List<Notice> {
  connection = on else member
  replies = send(connection, resumption(@invitation, @tokens[member], number))
  if replies is [:goodbye(_)] { close(connection) }
  replies
}
