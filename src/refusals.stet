// Why a command was refused. A refused command changes nothing, and only its sender hears of it.
import ./questions { max_hints }
import ./ranges { Range, number_text }

pub type Refusal =
  // Reading a line
  | unknown_command
  | usage(Text)
  | too_long
  | unprintable
  | bad_name
  | bad_number
  | negative_price
  | backwards_range

  // Entering a room
  | server_full
  | room_exists
  | no_such_room
  | already_in_room
  | room_locked
  | name_taken
  | already_started
  | no_seat
  | wrong_key

  // Who may do what
  | not_in_room
  | host_only
  | players_only
  | host_cannot_guess

  // Loading questions and moving on
  | too_many_hints
  | too_many_questions
  | no_more_questions
  | no_players
  | waiting_for(List<Text>)
  | turn_is_open(Text)
  | nobody_to_skip

  // Removing a member
  | no_such_member
  | host_cannot_be_removed
  | question_is_open

  // Guessing
  | no_question
  | ranges_are_shown
  | outside_bounds(Range)
  | too_wide(Int)

  // Any move
  | not_your_turn
  | no_such_piece
  | not_your_piece

  // Cutting and undoing
  | already_cut
  | bad_cut
  | no_cut_to_undo
  | too_many_undos(Int)
  | part_is_sold

  // Offering and buying
  | too_many_pricings(Int)
  | already_yours
  | not_for_sale
  | wrong_price(Int)
  | too_few_coins
  | coins_are_held(Int)

  // Bidding and accepting
  | no_hint_yet
  | too_many_bids(Int)
  | bad_part(Range)
  | no_cut_left(Text)
  | no_such_bid
  | not_your_bid
  | wrong_bid_price(Int)
  | part_needs_turn

pub fn Refusal.explanation(self) -> Text {
  match self {
    // Reading a line
    :unknown_command => "that isn't a command. `help` lists them."
    :usage(form) => "write it as: {form}"
    :too_long => "that line is too long."
    :unprintable => "a line has to be UTF-8, with no control characters."
    :bad_name => "a name is 1 to 16 of a-z, 0-9, - and _."
    :bad_number => "a number has to be whole, and no further than 10^15 from zero."
    :negative_price => "a price can't be negative."
    :backwards_range => "write the lower number first."

    // Entering a room
    :server_full => "the server is full. Try again later."
    :room_exists => "there's already a room with that name."
    :no_such_room => "there's no room with that name."
    :already_in_room => "you're already in a room."
    :room_locked => "the host has locked the room."
    :name_taken => "that name is taken. If it's yours, send the `resume` line that you were given."
    :already_started => "the quiz has started, so you can only `watch`."
    :no_seat => "there's no seat left."
    :wrong_key => "that key isn't for this room."

    // Who may do what
    :not_in_room => "you aren't in a room yet."
    :host_only => "only the host can do that."
    :players_only => "only a player can do that."
    :host_cannot_guess => "you know the answer."

    // Loading questions and moving on
    :too_many_hints => "a question can have at most {max_hints} hints."
    :too_many_questions => "the room is full of questions. Ask some first."
    :no_more_questions => "there's no question to ask. Load one with `question`."
    :no_players => "no player has joined yet."
    :waiting_for(players) => "still waiting for {players.join(", ")}. `skip` goes on without them."
    :turn_is_open(player) => "it's {player}'s turn. `skip {player}` ends it."
    :nobody_to_skip => "nobody is being waited for. `next` goes on."

    // Removing a member
    :no_such_member => "nobody in the room has that name."
    :host_cannot_be_removed => "the host can't be removed."
    :question_is_open => "a player can't be removed while a question is open."

    // Guessing
    :no_question => "no question is open."
    :ranges_are_shown => "the ranges have been shown. You can still buy a piece."
    :outside_bounds(bounds) => "that has to be within {bounds.text()}."
    :too_wide(limit) => "your range can cover at most {number_text(limit)} of the numbers."

    // Any move
    :not_your_turn => "it isn't your turn."
    :no_such_piece => "there's no such piece. `board` lists them."
    :not_your_piece => "that piece isn't yours."

    // Cutting and undoing
    :already_cut => "you get one cut in each turn."
    :bad_cut => "cut after a number that's in the piece, and isn't its last."
    :no_cut_to_undo => "you have no cut of this turn to undo."
    :too_many_undos(limit) => "you get {limit} undos in each turn."
    :part_is_sold => "you can't undo a cut while another player holds one of its parts."

    // Offering and buying
    :too_many_pricings(limit) => "you get {limit} offers and withdrawals in each turn."
    :already_yours => "that piece is already yours."
    :not_for_sale => "that piece isn't for sale."
    :wrong_price(price) => "the price of that piece is {price}."
    :too_few_coins => "you don't have that many coins."
    :coins_are_held(held) => "your bids for other pieces hold {held} of your coins."

    // Bidding and accepting
    :no_hint_yet => "bidding starts at the first hint."
    :too_many_bids(limit) => "you get {limit} bids after each hint."
    :bad_part(piece) => "a part has to be within {piece.text()}, and include one of its ends."
    :no_cut_left(owner) => "{owner} has no cut left, so you can only bid for the whole piece."
    :no_such_bid => "there's no such bid. `board` lists them."
    :not_your_bid => "that bid isn't yours."
    :wrong_bid_price(price) => "the price of that bid is {price}."
    :part_needs_turn => "a bid for a part takes your cut, so accept it in your turn."
  }
}
