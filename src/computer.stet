// The computer as a player in one match.
import cores
import ./amounts { Coin, contains }
import ./game { Game }
import ./position { Position }
import ./rules { is_paid_by, pays }
import ./search { Search }
import ./thinking { Outlook, has_no_winner_below, has_passed, think }

pub data Choice { coin: Coin, outlook: Outlook }

// The coin can be minted, and is 1 only if nothing else can. The outlook is true, and if it names a
// move, that's the coin.
pub spec fn Choice.is_right(self, words: [u64]) -> Bool {
  not contains(words, @coin)
    and (@coin > 1 or every coin: Coin { coin == 1 or contains(words, coin) })
    and @outlook.is_true(words)
    and match @outlook {
      :winning(move) | :winning_in_haste(move) | :unknown(move) => @coin == move
      :losing => true
    }
}

// Says whether a search of the position has found no win, and hasn't decided the coin.
spec fn is_open_guess(search: Search, position: Position, coin: Coin) -> Bool {
  search.root.position == position
    and not search.root.knows_a_win()
    and not search.root.has_decided(coin)
}

pub type Computer {
  thinking_time: Duration,
  outlooks: List<Outlook> = [],  // It had one at each of its turns that hasn't been taken back.
  search: Search? = none,
  search_coins: List<Coin> = [],  // The search's memo is for the positions that follow these.
}
  claim if @search is some(search) {
    search.is_sound() and is_paid_by(search.memo.layout.start, @search_coins)
  }

pub fn Computer.new(thinking_time: Duration) -> Computer { Computer { thinking_time } }

pub fn Computer.choose(edit self, game: Game) -> Choice {
  spec position = game.position
  claim result.is_right(position.payable) and @outlooks == old @outlooks + [result.outlook]
  claim if (old @outlooks).last() is some(:winning(_) | :winning_in_haste(_)) {
    result.outlook is not :unknown(_)
  }

  // Until its time is up, it settles for neither a guess nor a larger winner.
  claim (result.outlook.is_complete() and has_no_winner_below(position.payable, result.coin))
    or last has_passed(limit: old @thinking_time) returned true

  // It never guesses when its search has found a win, and never guesses a coin that it has refuted.
  claim if result.outlook is :unknown(_) {
    @search is some(kept) and is_open_guess(kept, position, result.coin)
  }

  var search = @take_search_for(game)

  // A guess could throw away the win that it found on its last turn.
  may_guess = @outlooks.last()?.winning_move() is none
  outlook = think(edit search, @thinking_time, may_give_up: may_guess)
  @outlooks.push(outlook)
  @search = search

  coin = match outlook {
    :winning(move) | :winning_in_haste(move) | :unknown(move) => move

    // The largest amount pays no other, so it leaves the opponent the most room to go wrong.
    :losing => game.position.largest_unpayable() else panic("the game is over")
  }

  Choice { coin, outlook }
}

// Forgets how its last turn came out, but not what it worked out. A win that's been taken back is
// no reason to go on thinking once its time is up.
pub fn Computer.take_back(edit self) {
  claim (old @outlooks).last() is some(forgotten) and @outlooks + [forgotten] == old @outlooks

  _ = @outlooks.pop() else panic("the computer has had no turn")
}

fn Computer.take_search_for(edit self, game: Game) -> Search {
  claim result.is_sound() and result.is_starting_on(game.position)
  claim is_paid_by(result.memo.layout.start, @search_coins)
  claim identical(self, Computer { ..old self, search: none, search_coins: @search_coins })

  // A search that reached a verdict has most of the answers for the rest of the match. When play
  // goes on from a guess, a new one is better, since it packs positions into fewer bytes.
  later_coins = game.coins.strip_prefix(@search_coins)
  has_verdict = @outlooks.last() is some(last_outlook) and last_outlook is not :unknown(_)
  if not has_verdict and later_coins is some([_, ..]) { @search = none }
  var search = @search.take() else {
    @search_coins = game.coins
    return Search.new(game.position, cores.count())
  }

  // A coin that the search began with has been taken back, and another is in its place.
  if later_coins is none {
    @search_coins = game.coins
    return search.restart_keeping_narrow(game.position)
  }

  prove every amount: Int {
    if pays(@search_coins, amount) { pays(game.coins, amount) }
  } by {
    rules.more_coins_pay(game.coins, @search_coins, amount)
  }

  search.restart_keeping_all(game.position)
  search
}
