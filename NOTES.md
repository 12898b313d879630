# Notes

## Open questions about the spec
- **Should the host decide who gets a seat?** Here anyone who knows or guesses a room's name may
  enter, and a seat is never given back. So one person can join twice and pass 500 coins to
  themselves, or take all 212 seats in a moment and leave. The host's only cure is a new room with a
  name that's hard to guess. The alternative is a password for the room, and a way to remove
  someone.
- **Will the server be open to strangers?** Here it assumes not. Keys travel unencrypted, and one
  client may open any number of rooms. Opening 1,000 takes under a second, and wipes any game whose
  members are all cut off just then. Holding them open shuts out every other host. The alternative
  is TLS, and a password for hosts or a limit on each address's rooms.
- **What makes a piece contested?** Here it's the number of other players who hold a piece with the
  answer in it when the answer is shown. A rival whose pieces are all wrong takes nothing away, and
  all of a question's correct pieces are equally contested. The alternative is to count the rivals
  whose pieces overlap it.
- **May a range be as wide as a player likes?** Here it may cover a quarter of the question's
  numbers. Otherwise the best play is to cover everything and cut it down as the hints arrive, and
  nobody ever needs to buy.
- **Are answers whole numbers?** Here they are, so that a cut has an exact meaning. The host picks
  the unit.
- **Must a game survive a restart?** Here it doesn't. A game lives in memory, and the host keeps the
  questions in a file.

## Rules that must always hold
1. Cutting my range never loses a number in it, and never gives me one twice.
2. A sale moves the piece and the payment together, or moves neither. I never pay a price that I
   didn't name, or coins that I don't have.
3. Among equally contested correct pieces, a narrower one never pays less than a wider one.
4. I'm paid for each correct piece that I hold, once, and never for a wrong one.
5. Nobody sees my range until all are shown together, or a hint or the answer before its time.
6. Only I can cut or offer my pieces, and only in my turn. Only the host moves the quiz on, or ends
   my turn for me.
7. Nothing that a spectator does changes the players' game, and nobody else sees their guess before
   the answer.
8. Nobody gets my place without my key.
9. A cut, an offer or a sale changes no piece but the one that it names.
10. Whatever players and spectators keep sending, the room goes quiet until the host moves on. So
    none of them can flood me until I'm disconnected.

## Other rules
- A room holds 12 players, 200 spectators and 100 questions that have yet to be asked. The host may
  load more at any time, even after the last answer.
- Players can join only before the first question, so that a newcomer can't hand their starting
  coins to a friend.
- Someone who quits or is cut off keeps their name, place, pieces and offers. The game waits for
  them until the host skips them. Resuming closes their old connection.
- The room is told when a player or the host leaves or comes back, but only 20 times for each of
  them until the host next moves on. It's told when a spectator first joins, and no more.
- A player who didn't guess has no piece, but may buy. One who holds no piece when their turn comes
  is passed over. The first turn moves on by one seat with each hint and each question.
- Trading starts at the first hint, and there are turns after the last hint too.
- A turn has up to 120 offers and withdrawals, which is more than a question can have pieces.
- A price may be 0. Cutting a piece ends its offer, and gives both parts new numbers.
- A player with several correct pieces is paid for each, and counts as one rival to the others.
- The quarter that a range may cover is rounded up. Players who are level share a place.
- A spectator's guess counts from when it was last replaced.
- Numbers are whole, within 10^15 of zero, and may have commas between thousands. A range may also
  be written `LOW to HIGH`.
- A name is 1 to 16 of a-z, 0-9, `-` and `_`. Case is ignored in names and commands, and the host's
  name is `host`.
- A line is at most 2,000 bytes of UTF-8, with no control characters but tabs, and no marks that
  change the direction of text. It's only obeyed once its newline arrives. Blank lines and lines
  that start with `#` are ignored. A question's text and hints can't contain `|`.
- Before a client is in a room, a line that isn't a command, a wrong key or five minutes of silence
  closes its connection. Any client that falls 256 KB behind is disconnected, and so is one that
  reads nothing for a minute while the server is waiting to send to it.
- A room closes an hour after its last client leaves. The server holds 1,000 rooms, and when it's
  full, a new one replaces the one that has been deserted longest, if any is.
- The server admits about 800 connections for each GB of its memory, and tells the next that it's
  full. One Internet address may be held to half of them, so a full room at one venue needs 1 GB.
