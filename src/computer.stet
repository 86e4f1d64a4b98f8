// The computer as a player in one match.
import ./amounts { Coin }
import ./position { Position }
import ./search { Search }

// This much searching takes a few hundredths of a second.
const words_between_clock_checks = 200_000

// What the computer knows about the coin that it chose.
pub type Outlook = winning | losing | unknown

pub data Choice { coin: Coin, outlook: Outlook }

pub type Computer { thinking_time: Duration, has_found_win: Bool = false }

pub fn Computer.new(thinking_time: Duration) -> Computer { Computer { thinking_time } }

// Once it has found a win, it ignores the clock, since a guess could throw the win away.
pub fn Computer.choose(edit self, position: Position) -> Choice {
  largest = position.largest_unpayable() else panic("the game is over")
  started = Clock.monotonic()
  var search = Search.new(position)
  loop {
    match search.advance(words_between_clock_checks) {
      :winning_move(coin) => {
        @has_found_win = true
        return Choice { coin, outlook: :winning }
      }

      // The largest amount pays no other, so it leaves the opponent the most room to go wrong.
      :finished => return Choice { coin: largest, outlook: :losing }

      :paused_at(coin) => if not @has_found_win and Clock.monotonic() - started >= @thinking_time {
        return Choice { coin, outlook: :unknown }
      }
    }
  }
}
