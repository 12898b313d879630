# Reviews
Points 1, 8 and 9 and the bug with over-long lines have since been mended, and the owner has kept
point 5 as it is. NOTES.md has today's rules.

## 2027-01-07, after `undo` (db3cdc3)
**No bug found.** All of this was tried on the built server, over real sockets.
- 978 random games (538,000 commands) matched a model of README.md and NOTES.md: what's refused,
  the board, free coins, who is told that a bid has ended, prizes and points. They had 1 to 12
  players, undos, resumes and removals, and bounds from one number to 10^15 either side of zero.
- In 200 races of an `undo`, two `buy`s, an `accept` and a `skip`, the part was sold once or
  rejoined, and the coins added up.
- Odd lines: CRLF, tabs, emoji, bad UTF-8, odd commas and signs, 2,000 and 2,001 bytes, a line cut
  off by a hang-up, half a line left for five minutes, and HTTP. Also wrong keys, another room's
  key, a removed player's key, a second `host pub`, a silent stranger, and a member who never reads.
- A full room played 100 questions of 8 hints. In the first, every turn had 20 undos and 120 offers.
  The server peaked at 15 MB. With five spectators repeating `board`, a reply took 25 ms at worst.

### For the owner to decide
README.md or NOTES.md gives each of these, and each could hurt a user. All were seen.
1. **A stranger can wipe a paused game.** With all of a room's members cut off, opening and leaving
   1,000 rooms took 0.25 s. The host's `resume` then got `No: there's no room with that name.`
2. **A restart loses every game,** with the same reply to `resume`.
3. **One person can join twice, and pass themselves 500 coins.** `sock` sent `bid 1 500 150 150`,
   and ann accepted. After the answer and `remove sock`, ann still led with 1,185 to bo's 784. She'd
   have had 684. The host has no way to take it back.
4. **A player who is cut off can still be made to pay.** ann bid 400 and hung up, and bo accepted
   it after `ann has left.`
5. **Selling a part makes a slip final.** `undo` is then refused, which the ticket doesn't list.
   It's an open question in NOTES.md.
6. **Rule 10 has no margin if every player floods.** Twelve who used all their bids, undos and
   offers, with the longest names and numbers, sent each member 304 KB after one hint. A client is
   dropped at 256 KB behind. One that read none of it stayed connected, but only because the system
   buffered the rest. One player alone sends about 25 KB.

### What's called proved
Each sentence in README.md was read against its claims, and none is false. But it didn't name two
gaps. In a scratch copy, these slips passed the proofs of `Room.enter`, `entering_keeps_secrets`,
`State.run` and `State.resume`, and tests caught both. README.md now lists them as only tested.
- `host pub` replaces a room that exists, so a stranger becomes its host without a key.
- A new spectator wipes the other spectators' points and guesses.

## 2027-01-07, second review (13c1fbd)
**One small bug found.** This looked where the first review didn't, on the built server.

### Bug: a member partway through an over-long line hears nothing, and can't be disconnected
- **Input:** In room `pub`, the players ann and bo and the spectator di each send over 2,000 bytes
  with no newline (2,002 `x`s are enough), and wait. The host sends `remove di`, loads a question
  and sends `next`. ann resumes on a new connection.
- **Right answer:** di gets `The host has removed you.` and is disconnected, since NOTES.md says
  "Whoever is removed is told so, and disconnected." ann's old connection is closed ("Resuming
  closes their old connection"), and bo gets the question. That's how it goes if the unfinished line
  has 1,500 bytes.
- **What it did:** For the 400 s that I waited, it sent none of the three anything, and kept their
  connections open. Each got its lines only once it sent a newline, and di's and ann's then closed.
- **Harm:** It's slight. di heard nothing from after the removal, and the game was unchanged. It
  takes a client that sends part of a line, as when a file with no last newline is piped in.

### What else was tried
- The real hour: deserted rooms closed at 60 minutes, counted from the last resume, and refused
  entrances didn't put that off. A room with only a silent spectator stayed open.
- 1,000 rooms: a new one replaced the longest deserted, and was refused when none was deserted.
- The limits on connections (819 with 1 GB) and on memory (128 MB). Connected members carried on.
- 200 spectators who never read, through 12 questions. No player or host was cut off, the server
  peaked at 75 MB, and it dropped the stalled ones after a minute.
- 200 spectators repeating `scores`, endless blank lines, and one endless line. Another room's reply
  or a `resume` took about 50 ms at worst.
- 260,000 connections, 12 at a time, that joined, resumed, quit or were reset, during 12,500
  removals and the lock going on and off. There was no panic, and no member or socket was left over.
- 200 spectators through 30 questions, with replaced guesses, resumes and removals. Their score
  lines, the best three scores and the shared places matched my own sums.
- Clients that close their sending side, lines after `quit`, capitals, odd question lines (Persian,
  Hebrew, CR alone, stray `|`, the smallest 64-bit number), bad options, and SIGTERM.

### For the owner to decide
These add to the six above. All were seen.

7. **A full server keeps a cut-off player out.** One local address took 817 of the 819 connections
   by opening rooms. The next connection was told that the server is full before it could send a
   key. By the listener's docs, the limit of half doesn't apply on a private network.
8. **Deserted rooms can use up the memory.** With 128 MB, a stranger filled about 370 rooms with
   questions and left. A game under way finished, but `question`, `watch` and `host` were refused
   as `the server is full`, and no deserted room gave way. NOTES.md only gives the limit of 1,000
   rooms, which would take about 400 MB at that size.
9. **A quiz file that starts with a byte-order mark loses its first line,** which may be a question.
   Some Windows editors add one. The host only gets `No: that isn't a command.`
