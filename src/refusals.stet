// Why a command was refused. A refused command changes nothing, and only its sender hears of it.
import ./questions { max_hints }
import ./ranges { Range, number_text }

pub type Refusal =
  | unknown_command
  | usage(Text)
  | bad_name
  | room_exists
  | server_full
  | no_seat
  | no_such_piece
  | not_your_piece
  | bad_cut
  | not_for_sale
  | already_yours
  | wrong_price(Int)
  | too_few_coins
  | no_such_room
  | name_taken
  | already_in_room
  | not_in_room
  | too_long
  | unprintable
  | bad_number
  | backwards_range
  | outside_bounds(Range)
  | too_many_hints
  | too_many_questions
  | host_only
  | already_started
  | no_more_questions
  | no_players
  | no_question
  | too_wide(Int)
  | ranges_are_shown
  | waiting_for(List<Text>)
  | nobody_to_skip
  | players_only
  | not_your_turn
  | already_cut
  | too_many_pricings(Int)
  | turn_is_open(Text)
  | negative_price
  | host_cannot_guess
  | wrong_key
  | room_locked
  | no_such_member
  | host_cannot_be_removed
  | question_is_open
  | no_hint_yet
  | too_many_bids(Int)
  | coins_are_held(Int)
  | no_such_bid
  | not_your_bid
  | wrong_bid_price(Int)
  | bad_part(Range)
  | no_cut_left(Text)
  | part_needs_turn
  | no_cut_to_undo
  | part_is_sold
  | too_many_undos(Int)

pub fn Refusal.explanation(self) -> Text {
  match self {
    :unknown_command => "that isn't a command. `help` lists them."
    :usage(form) => "write it as: {form}"
    :bad_name => "a name is 1 to 16 of a-z, 0-9, - and _."
    :room_exists => "there's already a room with that name."
    :server_full => "the server is full. Try again later."
    :no_seat => "there's no seat left."
    :no_such_piece => "there's no such piece. `board` lists them."
    :not_your_piece => "that piece isn't yours."
    :bad_cut => "cut after a number that's in the piece, and isn't its last."
    :not_for_sale => "that piece isn't for sale."
    :already_yours => "that piece is already yours."
    :wrong_price(price) => "the price of that piece is {price}."
    :too_few_coins => "you don't have that many coins."
    :no_such_room => "there's no room with that name."
    :name_taken => "that name is taken. If it's yours, send the `resume` line that you were given."
    :already_in_room => "you're already in a room."
    :not_in_room => "you aren't in a room yet."
    :too_long => "that line is too long."
    :unprintable => "a line has to be UTF-8, with no control characters."
    :bad_number => "a number has to be whole, and no further than 10^15 from zero."
    :backwards_range => "write the lower number first."
    :outside_bounds(bounds) => "that has to be within {bounds.text()}."
    :too_many_hints => "a question can have at most {max_hints} hints."
    :too_many_questions => "the room is full of questions. Ask some first."
    :host_only => "only the host can do that."
    :already_started => "the quiz has started, so you can only `watch`."
    :no_more_questions => "there's no question to ask. Load one with `question`."
    :no_players => "no player has joined yet."
    :no_question => "no question is open."
    :too_wide(limit) => "your range can cover at most {number_text(limit)} of the numbers."
    :ranges_are_shown => "the ranges have been shown. You can still buy a piece."
    :waiting_for(players) => "still waiting for {players.join(", ")}. `skip` goes on without them."
    :nobody_to_skip => "nobody is being waited for. `next` goes on."
    :players_only => "only a player can do that."
    :not_your_turn => "it isn't your turn."
    :already_cut => "you get one cut in each turn."
    :too_many_pricings(limit) => "you get {limit} offers and withdrawals in each turn."
    :turn_is_open(player) => "it's {player}'s turn. `skip {player}` ends it."
    :negative_price => "a price can't be negative."
    :host_cannot_guess => "you know the answer."
    :wrong_key => "that key isn't for this room."
    :room_locked => "the host has locked the room."
    :no_such_member => "nobody in the room has that name."
    :host_cannot_be_removed => "the host can't be removed."
    :question_is_open => "a player can't be removed while a question is open."
    :no_hint_yet => "bidding starts at the first hint."
    :too_many_bids(limit) => "you get {limit} bids after each hint."
    :coins_are_held(held) => "your bids for other pieces hold {held} of your coins."
    :no_such_bid => "there's no such bid. `board` lists them."
    :not_your_bid => "that bid isn't yours."
    :wrong_bid_price(price) => "the price of that bid is {price}."
    :bad_part(piece) => "a part has to be within {piece.text()}, and include one of its ends."
    :no_cut_left(owner) => "{owner} has no cut left, so you can only bid for the whole piece."
    :part_needs_turn => "a bid for a part takes your cut, so accept it in your turn."
    :no_cut_to_undo => "you have no cut of this turn to undo."
    :part_is_sold => "you can't undo a cut while another player holds one of its parts."
    :too_many_undos(limit) => "you get {limit} undos in each turn."
  }
}
