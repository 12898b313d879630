# Notes

## Open questions about the spec
None.

## Rules that must always hold
1. Cutting my range never loses a number in it, and never gives me one twice.
2. A sale moves the piece and the payment together, or moves neither. I never pay a price that I
   didn't name, or coins that I don't have.
3. Among equally contested correct pieces, a narrower one never pays less than a wider one.
4. I'm paid for each correct piece that I hold, once, and never for a wrong one.
5. Nobody sees my range until all are shown together, or a hint or the answer before its time.
6. Only I can cut or offer my pieces, and only in my turn. Only the host moves the quiz on, or ends
   my turn for me.
7. Nothing that a spectator does changes the players' game, and nobody else sees their guess before
   the answer.
8. Nobody gets my place without my key.
9. A cut, an offer or a sale changes no piece but the one that it names.
10. Whatever players and spectators keep sending, the room goes quiet until the host moves on. So
    none of them can flood me until I'm disconnected.
11. Only the host can remove me, and removing someone else never changes my coins, points, pieces,
    guess or key.
12. Once I've been removed, neither my old key nor my old connection can act in the room or hear
    from it, even if someone takes my name.
13. My standing bids never add up to more than my coins.
14. An accepted bid gives me exactly the numbers that I bid for, at my price, once. The cut, the
    piece and the payment happen together or not at all.
15. Nobody gets any of my piece unless I offered it or accepted their bid.
16. However I use `undo`, no more than one cut stands from each of my turns.
17. Only I can undo my cut, and only in the turn in which I made it.
18. Once my quiz has started, nothing that anyone sends closes or replaces my room. It closes only
    after an hour with nobody in it, or when the server stops.
19. A byte-order mark at the start of a line that's within the limit never changes what the line
    does.
20. However much of a line I've sent, I still hear my room, and I'm disconnected if I'm removed or
    resume elsewhere.

## Other rules
- The server is for a network whose users are trusted. It has no passwords, no encryption and no
  limit on one client's rooms.
- Games live in memory, and don't survive a restart. The host keeps the questions in a file.
- Answers are whole numbers, so that a cut has an exact meaning. The host picks the unit.
- A room holds 12 players, 200 spectators and 100 questions that have yet to be asked. The host may
  load more at any time, even after the last answer.
- Players can join only before the first question, so that a newcomer can't hand their starting
  coins to a friend.
- Someone who quits or is cut off keeps their name, place, pieces, offers and bids, unless the host
  removes them. The game waits for them until the host skips them. Resuming closes their old
  connection.
- The host may remove a spectator at any time, and a player while no question is open, whether or
  not they're connected. The host can't be removed.
- Whoever is removed is told so, and disconnected. The host is told too, and for a player, so is
  everyone else. Nobody is told that they've left.
- A removed member's key becomes a wrong key, and their coins, points and guess go with them. Their
  seat and name are free again, and whoever takes the name is a newcomer.
- When a player is removed, the others keep their order and the seats close up. If none is left,
  `next` is refused as in an empty room, and a quiz that has ended has no first place.
- A locked room refuses every `join` and `watch` as locked, even one that it would have refused
  anyway. Its members can still resume. A room starts unlocked. Only the host gets a reply to `lock`
  or `unlock`, and it's the same if the room already was so.
- The room is told when a player or the host leaves or comes back, but only 20 times for each of
  them until the host next moves on. It's told when a spectator first joins, and no more.
- A player who didn't guess has no piece, but may buy and bid. One who holds no piece when their
  turn comes is passed over. At hint H of question Q, the first turn is Q + H − 2 seats after the
  first seat.
- Trading starts at the first hint, and there are turns after the last hint too.
- A turn has up to 120 offers and withdrawals, which is more than a question can have pieces.
- A price may be 0. Cutting a piece ends its offer, and gives both parts new numbers.
- `undo` joins the two parts of this turn's cut into a piece with the next new number, which isn't
  for sale, and gives the cut back. It ends the offers and the bids for the parts, and brings back
  none that the cut ended.
- `undo` is refused while another player holds either part, whether they bought it or their bid for
  it was accepted. It works again if the player buys that part back in the same turn.
- A turn has up to 20 undos, and a cut after the last of them stands. Refused ones don't count, and
  an undo neither uses nor gives back any of the turn's offers and withdrawals.
- A player may make 20 bids after each hint. Refused ones don't count, and `unbid` is never limited.
- Bids are numbered from 1 in each question. A player's new bid for a piece replaces their old one
  for it, whichever parts they're for, and has a new number.
- A bid whose range is the whole piece is an ordinary bid. One for a part is refused unless the
  owner can still cut before the next hint or the answer.
- A bid and an offer never trade by themselves, and offering or withdrawing a piece ends no bid.
- Cutting, selling or rejoining a piece ends the bids for it. A bid for a part also ends once the
  owner has used their cut, or their turn has ended. The bidder alone is then told, after the news
  of what ended it, even if they bought the piece themselves. Nobody is told that a bid has ended if
  it was accepted or replaced, or at a hint or the answer.
- Held coins count in `scores`, and in the line that starts a turn. A player's `board` always says
  how many are free, and so does the one that they get when they resume.
- A player is shown the bids for their pieces when their turn starts, or they resume in it.
- A rival is another player who holds the answer when it's shown, so all of a question's correct
  pieces are equally contested. A player with several is paid for each, and counts as one rival.
- A player's first range covers at most a quarter of the question's numbers, rounded up. Otherwise
  nobody would ever need to buy.
- Players who are level share a place.
- A spectator's guess counts from when it was last replaced.
- Numbers are whole, within 10^15 of zero, and may have commas between thousands. A range may also
  be written `LOW to HIGH`.
- A name is 1 to 16 of a-z, 0-9, `-` and `_`. Case is ignored in names and commands, and the host's
  name is `host`.
- A line is at most 2,000 bytes of UTF-8, with no control characters but tabs, and no marks that
  change the direction of text. It's only obeyed once its newline arrives. An over-long line is
  refused once, at its newline, and no part of it is obeyed. Blank lines and lines that start with
  `#` are ignored. A question's text and hints can't contain `|`.
- A byte-order mark (EF BB BF) at the start of a line is ignored, in a room or not, and by rule 19
  so are several in a row. They count toward the 2,000 bytes. After anything else, even a space, the
  mark is an ordinary character.
- Before a client is in a room, a line that isn't a command, a wrong key or five minutes of silence
  closes its connection. Any client that falls 256 KB behind is disconnected, and so is one that
  reads nothing for a minute while the server is waiting to send to it.
- A room closes an hour after its last client leaves. Before that, only a deserted room whose first
  question hasn't been asked may give way, the longest deserted first. A quiz that has ended keeps
  its hour.
- The server holds 1,000 rooms. One more takes the place of a room that may give way, and if there's
  none, `host` is refused as full.
- Memory is short once the server's data takes 70% of it, which with 128 MB is about 410 rooms of
  100 long questions. Each `host`, `join`, `watch`, guess, move or host's command then makes rooms
  give way, until it's no longer short or none is left. If no room may give way, `host`, `join`,
  `watch` and `question` are refused as full, and games carry on. A room never gives way to someone
  who is entering it, or to a command that's refused.
- The server admits about 800 connections for each GB of its memory, and tells the next that it's
  full. One Internet address may be held to half of them, so a full room at one venue needs 1 GB.
