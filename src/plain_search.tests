// The search with none of its shortcuts: it tries every move from the smallest, and remembers every
// verdict. It's quicker than the model, so it reaches positions of several words.
import ./amounts { Coin }
import ./position { Position }

pub fn winning_moves(start: Position) -> List<Coin> {
  var known = Map<List<u64>, Bool>(), moves = List<Coin>(), move = 1
  while amounts.first_missing(start.payable, move + 1) is some(next) {
    move = next
    if wins(start, move, edit known) { moves.push(move) }
  }

  moves
}

fn wins(take position: Position, move: Coin, edit known: Map<List<u64>, Bool>) -> Bool {
  position.mint(move)
  if known.get(position.payable) is some(answer) { return answer }

  var reply = 1, is_refuted = false
  while not is_refuted and amounts.first_missing(position.payable, reply + 1) is some(next) {
    reply = next
    is_refuted = wins(position, reply, edit known)
  }

  known[position.payable] = not is_refuted
  not is_refuted
}
