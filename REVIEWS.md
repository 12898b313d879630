# Reviews

## 2027-01-07, after `undo` (db3cdc3)
**No bug found.** All of this was tried on the built server, over real sockets.
- 978 random games (538,000 commands) matched a model of README.md and NOTES.md: what's refused,
  the board, free coins, who is told that a bid has ended, prizes and points. They had 1 to 12
  players, undos, resumes and removals, and bounds from one number to 10^15 either side of zero.
- In 200 races of an `undo`, two `buy`s, an `accept` and a `skip`, the part was sold once or
  rejoined, and the coins added up.
- Odd lines: CRLF, tabs, emoji, bad UTF-8, odd commas and signs, 2,000 and 2,001 bytes, a line cut
  off by a hang-up, half a line left for five minutes, and HTTP. Also wrong keys, another room's
  key, a removed player's key, a second `host pub`, a silent stranger, and a member who never reads.
- A full room played 100 questions of 8 hints. In the first, every turn had 20 undos and 120 offers.
  The server peaked at 15 MB. With five spectators repeating `board`, a reply took 25 ms at worst.

### For the owner to decide
README.md or NOTES.md gives each of these, and each could hurt a user. All were seen.
1. **A stranger can wipe a paused game.** With all of a room's members cut off, opening and leaving
   1,000 rooms took 0.25 s. The host's `resume` then got `No: there's no room with that name.`
2. **A restart loses every game,** with the same reply to `resume`.
3. **One person can join twice, and pass themselves 500 coins.** `sock` sent `bid 1 500 150 150`,
   and ann accepted. After the answer and `remove sock`, ann still led with 1,185 to bo's 784. She'd
   have had 684. The host has no way to take it back.
4. **A player who is cut off can still be made to pay.** ann bid 400 and hung up, and bo accepted
   it after `ann has left.`
5. **Selling a part makes a slip final.** `undo` is then refused, which the ticket doesn't list.
   It's an open question in NOTES.md.
6. **Rule 10 has no margin if every player floods.** Twelve who used all their bids, undos and
   offers, with the longest names and numbers, sent each member 304 KB after one hint. A client is
   dropped at 256 KB behind. One that read none of it stayed connected, but only because the system
   buffered the rest. One player alone sends about 25 KB.

### What's called proved
Each sentence in README.md was read against its claims, and none is false. But it didn't name two
gaps. In a scratch copy, these slips passed the proofs of `Room.enter`, `entering_keeps_secrets`,
`State.run` and `State.resume`, and tests caught both. README.md now lists them as only tested.
- `host pub` replaces a room that exists, so a stranger becomes its host without a key.
- A new spectator wipes the other spectators' points and guesses.
