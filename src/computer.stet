// The computer as a player in one match.
import cores
import ./amounts { Coin, contains }
import ./game { Game }
import ./position { Position }
import ./rules { is_paid_by, is_winning_move, is_won, pays }
import ./search { Search }
import ./thinking_time { has_passed, words_between_clock_checks }

// What the computer knows about the coin that it chose.
pub type Outlook =
  | winning
  | winning_in_haste  // Its time ran out before it could tell whether a smaller coin wins too.
  | losing
  | unknown

pub data Choice { coin: Coin, outlook: Outlook }

// The coin can be minted, and is 1 only if nothing else can. It wins if the outlook says so, and no
// coin does if the outlook is losing. No smaller coin wins, unless it was chosen in haste.
pub spec fn Choice.is_right(self, words: [u64]) -> Bool {
  not contains(words, @coin)
    and (@coin > 1 or every coin: Coin { coin == 1 or contains(words, coin) })
    and match @outlook {
      :winning => is_winning_move(words, @coin) and @skips_no_winner(words)
      :winning_in_haste => is_winning_move(words, @coin)
      :losing => not is_won(words)
      :unknown => @skips_no_winner(words)
    }
}

pub spec fn Choice.skips_no_winner(self, words: [u64]) -> Bool {
  every smaller in 0..@coin { not is_winning_move(words, smaller) }
}

// Says whether a search of the position has found no win, and hasn't decided the coin.
spec fn is_open_guess(search: Search, position: Position, coin: Coin) -> Bool {
  search.root.position == position
    and not search.root.knows_a_win()
    and not search.root.has_decided(coin)
}

pub type Computer {
  thinking_time: Duration,
  outlook: Outlook = :unknown,           // This is from its last turn that hasn't been taken back.
  earlier_outlooks: List<Outlook> = [],  // It had one of these before each such turn.
  search: Search? = none,
  search_coins: List<Coin> = [],  // The search's memo is for the positions that follow these.
}
  claim if @search is some(search) {
    search.is_sound() and is_paid_by(search.memo.layout.start, @search_coins)
  }

pub fn Computer.new(thinking_time: Duration) -> Computer { Computer { thinking_time } }

pub fn Computer.choose(edit self, game: Game) -> Choice {
  spec position = game.position
  claim result.is_right(position.payable) and @outlook == result.outlook
  claim @earlier_outlooks == old @earlier_outlooks + [old @outlook]
  claim if old @outlook is :winning | :winning_in_haste { result.outlook is not :unknown }

  // Until its time is up, it settles for neither a guess nor a larger winner.
  claim (result.outlook is :winning | :losing and result.skips_no_winner(position.payable))
    or last has_passed(limit: old @thinking_time) returned true

  // It never guesses when its search has found a win, and never guesses a coin that it has refuted.
  claim if result.outlook is :unknown {
    @search is some(kept) and is_open_guess(kept, position, result.coin)
  }

  var search = @take_search_for(game)

  // A guess could throw away the win that it found on its last turn.
  may_guess = @outlook is :losing | :unknown
  choice = think(edit search, game.position, @thinking_time, may_guess)
  @earlier_outlooks.push(@outlook)
  @outlook = choice.outlook
  @search = search
  choice
}

// Forgets how its last turn came out, but not what it worked out. A win that's been taken back is
// no reason to go on thinking once its time is up.
pub fn Computer.take_back(edit self) {
  claim @earlier_outlooks + [@outlook] == old @earlier_outlooks

  @outlook = @earlier_outlooks.pop() else panic("the computer has had no turn")
}

fn Computer.take_search_for(edit self, game: Game) -> Search {
  claim result.is_sound() and result.is_starting_on(game.position)
  claim is_paid_by(result.memo.layout.start, @search_coins)
  claim identical(self, Computer { ..old self, search: none, search_coins: @search_coins })

  // A search that reached a verdict has most of the answers for the rest of the match. When play
  // goes on from a guess, a new one is better, since it packs positions into fewer bytes.
  later_coins = game.coins.strip_prefix(@search_coins)
  if @outlook is :unknown and later_coins is some([_, ..]) { @search = none }
  var search = @search.take() else {
    @search_coins = game.coins
    return Search.new(game.position, cores.count())
  }

  // A coin that the search began with has been taken back, and another is in its place.
  if later_coins is none {
    @search_coins = game.coins
    return search.restart_keeping_narrow(game.position)
  }

  prove every amount: Int {
    if pays(@search_coins, amount) { pays(game.coins, amount) }
  } by {
    rules.more_coins_pay(game.coins, @search_coins, amount)
  }

  search.restart_keeping_all(game.position)
  search
}

fn think(edit search: Search, position: Position, time_limit: Duration, may_guess: Bool) -> Choice {
  proved require search.is_sound(), search.is_starting_on(position)
  claim search.is_sound() and result.is_right(position.payable)
  claim (result.outlook is :winning | :losing and result.skips_no_winner(position.payable))
    or last has_passed(limit: time_limit) returned true
  claim if result.outlook is :unknown { may_guess and is_open_guess(search, position, result.coin) }

  largest = position.largest_unpayable() else panic("the game is over")
  started = Clock.monotonic()
  loop {
    invariant search.is_sound() and search.is_starting_on(position)

    match search.advance(words_between_clock_checks) {
      :winning_move(coin) => return Choice { coin, outlook: :winning }

      // The largest amount pays no other, so it leaves the opponent the most room to go wrong.
      :finished => return Choice { coin: largest, outlook: :losing }

      :paused_at(coin) => if has_passed(time_limit, started) {
        // Waiting for the smaller moves could take hours, and any winner will do.
        if search.waiting_winner() is some(winner) {
          return Choice { coin: winner, outlook: :winning_in_haste }
        }

        if may_guess { return Choice { coin, outlook: :unknown } }
      }
    }
  }
}
