fn State.open(edit self, room: Str) -> ClientId {
  var tx = Tx.for_test()
  id = @connect()
  @run(edit tx, id, commands.parse("host {room}") else panic("it's a command"))
  id
}

test "a full server closes the room that has been deserted longest, but never one that's in use" {
  var state = State {}, tx = Tx.for_test()
  hosts = List.filled_by(1000, i => state.open("room-{i}"))
  expect state.open("late") fails :server_full

  for i in [7, 3] {
    state.disconnect(edit tx, hosts[i])
    _ = tasks.sleep(1s)
  }

  _ = state.open("late")
  expect not state.rooms.has("room-7") and state.rooms.has("room-3")
}

test "a client that stops reading is dropped, and its outbox stops growing" {
  var state = State {}, tx = Tx.for_test()
  id = state.connect()
  for _ in 0..1000 { state.tell(edit tx, id, "x".repeat(999)) }
  output = state.take_output(id)
  expect output.is_last and output.text.ends_with("x\nYou fell too far behind.\n")
  expect output.text.size < max_outbox_size + 100
}

test "a client that has been sent away is no longer listened to" {
  var state = State {}, tx = Tx.for_test()
  host = state.open("pub")
  before = copy state.rooms.at("pub")
  for line in ["quit", "question One? | 1 9 | 1 | Odd"] {
    state.run(edit tx, host, commands.parse(line) else panic("it's a command"))
  }

  expect state.rooms.at("pub") == before
}
