# Notes

## Open questions about the spec
- **What makes a piece contested?** Here it's the number of other players who hold a piece with the
  answer in it when the answer is shown. A rival whose pieces are all wrong takes nothing away.
- **May a range be as wide as a player likes?** Here it may cover a quarter of the question's
  numbers. Otherwise the best play is to cover everything and cut it down as the hints arrive, and
  nobody ever needs to buy.
- **Are answers whole numbers?** Here they are, so that a cut has an exact meaning. The host picks
  the unit.
- **Must a game survive a restart?** Here it doesn't. A game lives in memory, and the host keeps the
  questions in a file.

## Rules that must always hold
1. Cutting my range never loses a number in it, and never gives me one twice.
2. A sale moves the piece and the payment together, or moves neither. I never pay a price that I
   didn't name, or coins that I don't have.
3. Among equally contested correct pieces, a narrower one never pays less than a wider one.
4. I'm paid for each correct piece that I hold, once, and never for a wrong one.
5. Nobody sees my range until all are shown together, or a hint or the answer before its time.
6. Only I can cut or offer my pieces, and only in my turn. Only the host moves the quiz on.
7. Nothing that a spectator does changes the players' game.
