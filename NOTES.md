# Notes

## Open questions
None.

## Rules that must always hold
1. A move that's called winning really wins, and no winning move is left out.
2. My coin is rejected exactly if earlier coins can pay it. It then comes with a payment that uses only earlier coins, and adds up to it exactly.
3. An opening whose coins share a factor above one is refused, and I'm told the factor.
4. Coin lists that leave the same amounts unpayable get the same verdict.
5. In a match we take turns, a rejected coin doesn't cost me mine, and whoever mints 1 loses.
6. Millions of positions fit in little memory, and none is ever mistaken for another.
7. Every judgement is true, however short the time. A coin that's said to win does, and so does a named reply, which is the smallest unless the line says "perhaps".
8. My coin is called a mistake only if it loses, and the coin that's named would have won in its place.
9. The computer mints its smallest winning coin, or the largest amount left if it has none, so after a plain `Computer mints 5.`, no smaller coin wins. If its time runs out, it says so, and mints the smallest winning coin that it has found, or else guesses the smallest that it hasn't found to lose.
10. `undo` never takes back a coin of the opening, or one that the computer minted before any person had moved.

## Other rules
- A coin that can be paid in several ways may come with any of them.
- "First" means first to move after the opening, however many coins the opening has.
- An opening with a 1 in it is a finished game. `solve` and `play` say so, judge nothing, and exit with 0.
- Up to 200 unpayable amounts are listed. Beyond that, the list has the first 199 and the largest. `--why` judges them all.
- In `--stats`, a move counts as tried once it's looked up in a batch, unless it's refuted straight from the memo, and the bytes are those of the memo that the cores share. With `--why`, the counts include the work of judging.
- When only 1 is left, it's minted without asking.
- An answer that isn't a coin, `undo` or `quit` gets the question again. Spaces around an answer are ignored. The end of the input counts as quitting.
- `undo` is only an answer to the question, so a coin that ends the match, or leaves only 1, can't be taken back.
- After an `undo`, a coin that's tried again may get a better answer than the computer's earlier guess. In any match, its search starts afresh once play goes on from a guess.
- A review calls a losing coin a mistake if the accepted coin before it was judged to lose to a reply, even with "perhaps". A coin that's that very reply is never undecided.
- `review` refuses a whole list that `solve` would, and prints no line for it. A position on the way that's over the size limit is just undecided.
- `play --review` searches the opening for one more `--think`, to tell whether the first coin was a mistake. A match that's quit before any coin gets just the heading, and one that's ended by an error of input or output gets no review.
