# Notes

## Open questions
- Does an opening coin that earlier ones can pay, as the 9 in `4 5 9`, spoil the opening? We take it that it doesn't. The coin is rejected with its payment and the rest is solved, since `4 5 9` and `4 5` have to get the same verdict.
- Who plays a match? We take it to be a person against the computer, unless an option says otherwise.
- How large may an opening be? The spec gives no limit, but a bit vector needs one. An opening is refused if its largest unpayable amount plus its smallest coin reaches 2^32, where one position takes 512 MB. A coin itself may be up to 2^63 − 1.
- Should the search for a payment have a limit? It has none, so `solve 1000000007 1000000009 9223372036854775807 4 5` takes gigabytes and prints nothing for as long as it was tried, though `4 5` followed by the same coins is solved at once. Whether huge coins pay an amount is a knapsack problem, with no quick method for every list. We keep rules 2 and 3 exact. The alternative is to give up after some amount of work, say that the coin wasn't checked, and go on to the verdict, which doesn't depend on it.

## Rules that must always hold
1. A move that's called winning really wins, and no winning move is left out.
2. My coin is rejected only if earlier coins can pay it, and always if they can.
3. A rejected coin comes with a payment that uses only earlier coins, and adds up to it exactly.
4. An opening whose coins share a factor above one is refused, and I'm told the factor.
5. Coin lists that leave the same amounts unpayable get the same verdict.
6. In a match we take turns, a rejected coin doesn't cost me mine, and whoever mints 1 loses.
7. Millions of positions fit in little memory, and none is ever mistaken for another.

## Other rules
- "First" means first to move after the opening, however many coins the opening has.
- An opening with a 1 in it is a finished game. Both commands say so, and exit with 0.
- Up to 200 unpayable amounts are listed. Beyond that, the list has the first 199 and the largest.
- In `--stats`, a move counts as tried once it's looked up in a batch, and the bytes are those of the memo that the cores share.
- When only 1 is left, it's minted without asking.
- An answer that isn't a coin gets the question again. The end of the input counts as quitting.
- The computer mints its smallest winning coin. If it has none, it mints the largest amount left. If its time runs out, it mints the smallest winning coin that it has found, or else guesses the smallest that it hasn't refuted.
- Once the computer has found a win, it takes the time that it needs to keep it, whatever `--think` says.
