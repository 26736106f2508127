type Person = u8 where it < 4

type Step =
  | join
  | leave(Person)
  | pass(by: Person, to: Person)
  | press(Person)   // A key sets out, with the number of the turn that its typist last had.
  | arrive(Person)  // That person's oldest key reaches the server.
  | deliver

// `is_current` is true if the typist has held the keyboard ever since they pressed the key.
data Keystroke { typist: Int, turn: Int, key: u8, is_current: Bool }

test "the host gets just the keys whose typist has held the keyboard since pressing them" (
  steps: List<Step>,
) {
  var session = Session("invitation", "ana", Screen(2, 1))
  var delivered = List<u8>()
  var last_turns = [0, -1, -1, -1]
  var present = [true, true, false, false], joined = 2, holder = 0
  var on_the_way = List<Keystroke>(), expected = List<u8>()
  _ = session.join("bea")
  for at, step in steps {
    previous = holder
    match step {
      :join if joined < 4 => {
        present[session.join("viewer")] = true
        joined += 1
      }
      :leave(person) if person != 0 => {
        session.leave(person)
        present[person] = false
        if holder == person { holder = 0 }
      }
      :pass(by, to) => {
        session.pass_keyboard(by, to) catch _ {}
        if (by == 0 or by == holder) and present[to] { holder = to }
      }
      :press(typist) => {
        turn = last_turns[typist]
        on_the_way.push(Keystroke { typist, turn, key: u8.wrap(at), is_current: typist == holder })
      }
      :arrive(person) => {
        stroke = on_the_way.remove(on_the_way.find_where(s => s.typist == person) else continue)
        session.type_keys(Turn { holder: person, number: stroke.turn }, [stroke.key]) catch _ {}
        if stroke.is_current { expected.push(stroke.key) }
      }
      :deliver => {
        delivered.extend(session.keyboard.pending)
        session.mark_keys_delivered(session.keyboard.pending.size)
      }
      :join | :leave(_) => {}
    }

    if holder != previous {
      for edit stroke in on_the_way { stroke.is_current = false }
      last_turns[holder] = session.keyboard.turn.number
    }

    expect session.keyboard.turn.holder == holder
    expect delivered + session.keyboard.pending == expected
  }
}

test "once the host has left, nobody can join or type" {
  var session = Session("invitation", "ana", Screen(2, 1))
  bea = session.join("bea")
  session.pass_keyboard(host, bea)
  session.leave(host)
  expect session.join("cid") fails :no_such_session
  expect session.type_keys(session.keyboard.turn, "ls") fails :not_your_turn
}
