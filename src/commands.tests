expect parse("  HOST   Pub ") == :enter(Entrance { room: "pub", name: "host", role: :host })
expect parse("host") fails :usage("host ROOM")
expect parse("host café") fails :bad_name
expect parse("host seventeen-letters") fails :bad_name
expect parse("dance") fails :unknown_command

test "no line makes the parser panic" (line: List<u8>) {
  _ = parse(line) catch _ { return }
}
