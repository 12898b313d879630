// Two rooms play the same game, but for one secret. Until its time, nobody who doesn't already know
// it may be sent a byte that differs.
import server/scenarios { close }
import ../main { with_server }
import ./helpers { enter, receive, send }

with scenarios

data Secrets {
  answer: Int = 206,
  first_hint: Text = "It's under 300.",
  last_hint: Text = "It's even.",
  next_question: Text = "1 9 | 5 | It's odd.",
  anns_range: Text = "101 300",
  dis_guess: Text = "206",
}

// Ann and Bo play, and Di watches.
fn Secrets.script(self) -> List<(Text, Text)> {
  [
    ("host", "question Bones? | 1 1000 | {@answer} | {@first_hint} | {@last_hint}"),
    ("host", "question Cats? | {@next_question}"),
    ("host", "next"),
    ("ann", "guess 1 2\nguess {@anns_range}"),
    ("di", "guess {@dis_guess}"),
    ("bo", "guess 201 210"),
    ("host", "next"),
    ("host", "next"),
    ("bo", "bid 1 30 101 150"),
    ("ann", "cut 1 200\noffer 4 90\nbid 2 40 206 210\ndone"),
    ("bo", "buy 4 90\ncut 4 250\noffer 2 600\ndone"),
    ("di", "guess {@dis_guess}"),
    ("host", "next"),
    ("ann", "bid 2 10\nunbid 3\nbid 2 50 206 210\nbid 6 5 300"),
    ("bo", "accept 4 50"),
    ("host", "skip bo"),
    ("ann", "cut 3 150\nundo"),
    ("host", "skip ann"),
    ("host", "next"),
    ("host", "next"),
  ]
}

// None of these changes anything, wherever the script has got to.
fn prying_lines(member: Str) -> List<Text> {
  lines: List<Text> = [
    "board", "scores", "help", "skip nobody", "guess 0 300", "guess 700 1001",
    "cut 1 1000", "cut 2 210", "offer 99 1", "withdraw 99", "buy 2 600", "buy 4 1",
    "bid 2 999", "bid 2 1 206", "unbid 99", "accept 4 1", "undo",
  ]
  too_wide: List<Text> = ["guess 1 251", "guess 1 500", "guess 501 1000", "guess 1 1000"]
  match member {
    "host" => lines + too_wide + ["remove nobody", "lock", "unlock"]
    "di" => lines + ["next"]
    else => lines + too_wide + ["next"]
  }
}

// Plays the script in a new room. After each step every member pries and resumes, and a stranger
// tries to join, watches and is removed. Returns all that's sent to anyone but `knower`, by step.
fn overhear(room: Str, secrets: Secrets, knower: Str) -> List<Text> {
  var resumes = Map<Text, Text>()
  for (member, line) in [
    ("host", "host {room}"),
    ("ann", "join {room} ann"),
    ("bo", "join {room} bo"),
    ("di", "watch {room} di"),
  ] {
    resumes[member] = enter("{room}-{member}", line)
  }

  var steps = List<Text>()
  for step, (sender, lines) in secrets.script() {
    var heard: List<(Text, Text)> = [(sender, send("{room}-{sender}", lines))]
    for member, resume in resumes {
      client = "{room}-{member}"
      heard.push((member, send(client, prying_lines(member).join("\n"))))
      close(client)
      heard.push((member, send(client, resume)))
    }

    heard.push(
      ("stranger", send("{room}-stranger", "join {room} ann\nwatch {room} s{step}\nscores"))
    )
    close("{room}-stranger")
    heard.push(("host", send("{room}-host", "remove s{step}")))
    for member, _ in resumes { heard.push((member, receive("{room}-{member}"))) }

    // Keys are random, so they differ from room to room.
    steps.push(
      heard
        .filter(((member, _)) => member != knower)
        .flat_map(((member, text)) => text.lines().map(line => "{member}: {line}"))
        .filter(line => not line.starts_with("stranger: If you're cut off"))
        .join("\n")
    )
  }

  steps
}

test "nothing that anyone is sent depends on a secret, until the step that shows it" {
  (other, knower, shown_by) = each(
    (Secrets { anns_range: "900" }, "ann", "THE RANGES"),
    (Secrets { first_hint: "It's over 100." }, "", "HINT 1 of 2"),
    (Secrets { last_hint: "It has a zero." }, "", "HINT 2 of 2"),
    (Secrets { answer: 777 }, "", "THE ANSWER IS"),
    (Secrets { dis_guess: "700 800" }, "di", "THE ANSWER IS"),
    (Secrets { next_question: "10 99 | 50 | It's even. | It's round." }, "", "QUESTION 2 of 2"),
  )
  with_server(() => {
    steps = overhear("pub", Secrets {}, knower)
    twin_steps = overhear("club", other, knower)
    shown_at = steps.find_where(heard => heard.contains(shown_by)) else panic("it's never shown")
    for at in 0..shown_at { expect steps[at] == twin_steps[at] }
    expect steps[shown_at] != twin_steps[shown_at]
  })
}
