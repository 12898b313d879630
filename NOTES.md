# Notes

## Open questions about the spec
None.

## Rules that must always hold
1. Cutting my range never loses a number in it, and never gives me one twice.
2. A sale moves the piece and the payment together, or moves neither. I never pay a price that I
   didn't name, or coins that I don't have.
3. Among equally contested correct pieces, a narrower one never pays less than a wider one.
4. I'm paid for each correct piece that I hold, once, and never for a wrong one.
5. Nobody sees my range until all are shown together, or a hint or the answer before its time.
6. Only I can cut or offer my pieces, and only in my turn. Nobody gets any of my piece unless I
   offered it or accepted their bid.
7. A cut, an offer or a sale changes no piece but the one that it names.
8. Only I can undo my cut, and only in the turn in which I made it. However I use `undo`, no more
   than one cut stands from each of my turns.
9. My standing bids never add up to more than my coins.
10. An accepted bid gives me exactly the numbers that I bid for, at my price, once. The cut, the
    piece and the payment happen together or not at all.
11. Only the host moves the quiz on, ends my turn for me or removes me.
12. Nothing that a spectator does changes the players' game, and nobody else sees their guess before
    the answer.
13. Nobody gets my place without my key.
14. Removing someone else never changes my coins, points, pieces, guess or key. Once I've been
    removed, neither my old key nor my old connection can act in the room or hear from it, even if
    someone takes my name.
15. Once my quiz has started, nothing that anyone sends closes or replaces my room. It closes only
    after an hour with nobody in it, or when the server stops.
16. Whatever players and spectators keep sending, the room goes quiet until the host moves on. So
    none of them can flood me until I'm disconnected.
17. However much of a line I've sent, I still hear my room, and I'm disconnected if I'm removed or
    resume elsewhere.
18. A byte-order mark at the start of a line that's within the limit never changes what the line
    does.

## Other rules
These are the rules that neither SPEC.md nor README.md gives.

### Questions and scores
- A room holds 100 questions that have yet to be asked. The host may load more at any time, even
  after the last answer. A question's text and hints can't contain `|`.
- Between questions, `next` is refused unless there's a question to ask and a player to answer it.
- The quarter of the numbers that a player's range may cover is rounded up.
- A player with several correct pieces is paid for each, and counts as one rival to the others.
- A spectator's guess counts from when it was last replaced.
- Those who are level share a place.

### Turns
- At hint H of question Q, the first turn is Q + H − 2 seats after the first seat. A player who
  holds no piece when their turn comes is passed over. One who didn't guess may still buy and bid.
- A turn has up to 120 offers and withdrawals, and up to 20 undos. Refused ones don't count, the
  two limits are separate, and a cut after the last undo stands.
- A price may be 0. Cutting a piece ends its offer, and gives both parts new numbers.
- The piece that `undo` makes has the next new number, and isn't for sale. No offer or bid that the
  cut ended comes back. A player who has sold a part, by an offer or a bid, can still undo the cut
  if they buy that part back in the same turn.

### Bids
- A player may make 20 bids after each hint. Refused ones don't count, and `unbid` is never limited.
- Bids are numbered from 1 in each question. A player's new bid for a piece replaces their old one
  for it, whichever parts they're for, and has a new number.
- A bid whose range is the whole piece is an ordinary bid. One for a part is refused unless the
  owner can still cut before the next hint or the answer.
- A bid and an offer never trade by themselves.
- When a cut, an undo, a sale or the end of a turn ends a bid, its bidder alone is told, after that
  news, even if they bought the piece themselves. Nobody is told that a bid has ended if it was
  accepted or replaced, or at a hint or the answer.
- Held coins count in `scores`, and in the line that starts a turn. A player is shown their free
  coins when they resume, and the bids for their pieces when their turn starts or they resume in it.

### Seats
- A room holds 12 players and 200 spectators.
- Someone who quits or is cut off keeps their name, place, pieces, offers and bids, and the game
  waits for them until the host skips them. Resuming closes their old connection.
- The room is told when a player or the host leaves or comes back, but only 20 times for each of
  them until the host next moves on. It's told when a spectator first joins, and no more.
- The host can remove a member who isn't connected, but can't be removed. Whoever is removed is told
  so, and disconnected. The host is told too, and for a player, so is everyone else. Nobody is told
  that they've left.
- A removed member's key becomes a wrong key, their coins, points and guess go with them, and
  whoever takes their name is a newcomer. The other players keep their order, and the seats close
  up. If none is left, `next` is refused as in an empty room, and a quiz that has ended has no first
  place.
- A room starts unlocked. A locked one refuses a newcomer as locked, even if it would have refused
  them anyway. Only the host gets a reply to `lock` or `unlock`, and it's the same if the room
  already was so.

### Lines
- Numbers are whole, within 10^15 of zero, and may have commas between thousands. A range may also
  be written `LOW to HIGH`.
- A name is 1 to 16 of a-z, 0-9, `-` and `_`. Case is ignored in names and commands, and the host's
  name is `host`.
- A line is at most 2,000 bytes of UTF-8, with no control characters but tabs, and no marks that
  change the direction of text. It's only obeyed once its newline arrives. An over-long line is
  refused once, at its newline, and no part of it is obeyed. Blank lines and lines that start with
  `#` are ignored.
- Byte-order marks (EF BB BF) at the start of a line are ignored, however many there are, but count
  toward its 2,000 bytes. After anything else, even a space, the mark is an ordinary character.

### The server
- Before a client is in a room, a line that isn't a command, a wrong key or five minutes of silence
  closes its connection. Any client that falls 256 KB behind is disconnected, and so is one that
  reads nothing for a minute while the server is waiting to send to it.
- The server admits about 800 connections for each GB of its memory, and tells the next that it's
  full. One Internet address may be held to half of them, so a full room at one venue needs 1 GB.
- Every room closes an hour after its last client leaves. Before that, a deserted room whose first
  question hasn't been asked may give way, the longest deserted first, though never to someone who
  is entering it or to a command that's refused.
  - With 1,000 rooms, one gives way to each `host`. If none may, `host` is refused as full.
  - Memory is short once the server's data takes 70% of it, which with 128 MB is about 410 rooms of
    100 long questions. Each `host`, `join`, `watch`, guess, move or host's command then makes rooms
    give way, until it's no longer short or none is left. If none may, `host`, `join`, `watch` and
    `question` are refused as full.
