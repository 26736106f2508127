// The steps that scenes share. Each connection is named after its member.
import server/scenarios { close }
import ../client { Notice, frame, give, receive, resumption, send }
import ../viewer { Viewer }

pub const no_session: List<Notice> = [:goodbye("no_such_session")]

pub const both: Notice = :members([(0, "ana"), (1, "bea")])

// Opens a session, and returns its invitation.
pub fn host(name: Str, width: Int = 8, height: Int = 3) -> Text {
  [:welcome(0, invitation), ..] =
    send(name, frame('h', [width, height], name)) else panic("no welcome")
  invitation
}

pub fn join(name: Str, invitation: Str) -> List<Notice> {
  send(name, frame('j', [], "{invitation}{name}"))
}

// Joins, and returns the screen once its one repaint is confirmed.
pub fn watch(name: Str, invitation: Str) -> Viewer {
  var viewer = Viewer {}
  expect viewer.follow(name, join(name, invitation)) == 1
  viewer
}

pub fn output(name: Str, text: Str) { _ = send(name, frame('o', [], text)) }

// Sends `a`, and returns the token in the answer.
pub fn hold(name: Str) -> Text {
  for notice in send(name, frame('a')) {
    if notice is :held(_, token) { return token }
  }

  panic("no token")
}

// Sends `i` for a host who has nothing unread, and returns the new invitation.
pub fn reinvite(name: Str) -> Text {
  [:welcome(0, invitation)] = send(name, frame('i')) else panic("not just a welcome")
  expect invitation.size == 32
  invitation
}

pub fn keys_in(notices: [Notice]) -> Text {
  notices.filter_map(notice => if notice is :keys(typed) { copy typed } else { none }).join("")
}

// Ana hosts Bea (1) and Cid (2), and has given Bea the keyboard for turn 1.
pub fn start_pairing() {
  invitation = host("ana")
  for name in ["bea", "cid"] { _ = join(name, invitation) }
  _ = send("ana", give(1))
  for name in ["bea", "cid"] { expect receive(name).last() == :turn(1, 1) }
}

// Ana hosts 20 by 3, and Bea has confirmed repaint 1. Returns the invitation.
pub fn start_watching(edit bea: Viewer) -> Text {
  invitation = host("ana", 20, 3)
  expect bea.follow("bea", join("bea", invitation)) == 1
  _ = receive("ana")
  invitation
}

pub data Secrets { invitation: Text, ana: Text, bea: Text }

// Ana hosts 20 by 3 and writes `first`, and then Bea joins. Both have tokens, and Bea has confirmed
// repaint 1.
pub fn start_holding(edit bea: Viewer, first: Str = "") -> Secrets {
  invitation = host("ana", 20, 3)
  ana = hold("ana")
  if not first.is_empty() { output("ana", first) }
  expect bea.follow("bea", join("bea", invitation)) == 1
  secrets = Secrets { invitation, ana, bea: hold("bea") }
  _ = receive("ana")
  secrets
}

// Resumes on the named connection, as Ana or as Bea according to how its name starts.
pub fn Secrets.resume(self, name: Str, number: Int) -> List<Notice> {
  replies =
    send(name, resumption(@invitation, if name.starts_with("ana") { @ana } else { @bea }, number))
  if replies is [:goodbye(_)] { close(name) }
  replies
}
