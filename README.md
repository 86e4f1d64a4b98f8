# The Last New Coin

This command solves Conway's game of Sylver Coinage. Two players take turns minting a coin whose value no combination of earlier coins can pay, and whoever mints 1 loses. Give the command some opening coins, and it prints every winning move, or plays a match against you. Give it a whole game, and it shows who missed a win.

## Solve an opening

Build the program, and then ask it what wins once 4 and 5 have been minted.

    $ stet build -o tmp/last-new-coin
    $ tmp/last-new-coin solve 4 5
    Unpayable (6 amounts): 1 2 3 6 7 11
    The player to move wins.
    Winning moves: 11

The first line lists the amounts that 4 and 5 can't pay, which are the coins that may still be minted. The next player wins by minting 11, and loses to good play after any other coin.

`--why` goes on to judge each of those coins. One that loses comes with the opponent's smallest winning reply. `--stats` adds how much work and memory the search took.

    $ tmp/last-new-coin solve 4 5 --why
    Unpayable (6 amounts): 1 2 3 6 7 11
    The player to move wins.
    Winning moves: 11
    1 loses at once.
    2 loses to 3.
    3 loses to 2.
    6 loses to 7.
    7 loses to 6.
    11 wins.

If earlier coins can pay a coin of the opening, it's rejected with a way to pay it, and the rest of the opening is solved.

    $ tmp/last-new-coin solve 5 7 17
    17 is rejected, since earlier coins pay it: 17 = 2×5 + 7
    Unpayable (12 amounts): 1 2 3 4 6 8 9 11 13 16 18 23
    The player to move wins.
    Winning moves: 8

An opening such as `4 6`, whose coins share a factor, leaves infinitely many amounts unpayable. It's refused with an explanation.

## Play a match

`play` starts a match from an opening, and asks you for a coin at each of your turns. Here the player enters 3.

    $ tmp/last-new-coin play 2 5
    Unpayable (2 amounts): 1 3
    Player, your coin: 3

    Unpayable (1 amount): 1
    Computer has to mint 1.

    Player wins.

The computer moves second, unless you pass `--computer first`, `both` or `neither`. You can also answer `quit` or `undo`.

`undo` takes back the last coin that a person entered, and the computer's answer to it, as in `Taken back: 6 7`. Each further one goes a step further back, as far as the first coin that a person entered.

The computer thinks for up to ten seconds, and `--think 2m` gives it longer. If that isn't enough to find a win or to rule one out, it guesses and says so. If it has found a winning coin, but a smaller one might win too, it says `Computer runs out of thinking time, and mints 5.`

## Review a game

`review` takes the coins of a game from the very first, and judges each. A coin is a mistake if it loses where another was found to win.

    $ tmp/last-new-coin review 4 5 6 7 2
    Player 1: 4 isn't judged: the coins share the factor 4.
    Player 2: 5 loses to 11.
    Player 1: 6 loses to 7. Mistake: 11 wins.
    Player 2: 7 wins.
    Player 1: 2 loses to 3.
    Player 2 is to move.

Each coin gets ten seconds of search, or what `--think` says. If that isn't enough, the line is `37 is undecided.`, or `37 loses to 9, and perhaps to less.` if smaller replies were still open.

`play --review` ends a match with the same lines for its coins, even if it's quit. Coins that were taken back are left out.

## Exit codes

The exit code is 1 for a refused opening, 2 for a wrong command line, and 3 for an unfinished match.

## Limits on size, time and memory

**The size limit.** An opening is refused if its largest unpayable amount plus its smallest coin reaches 2^32, where one position takes 512 MB. A coin itself may be up to 2^63 − 1.

**Solving.** The work grows exponentially, and `solve` never guesses. On an opening such as `100 101`, it runs until you stop it or memory runs out. One search serves all the lines of `--why`, so `16 19` takes little longer with it than without.

| Opening | Winning moves | Positions held | Time, on four cores | Peak memory |
|-|-|-|-|-|
| 6 101 | 61 | 16,000 | 0.1 s | 4 MB |
| 5 201 | 202 | 33,000 | 0.5 s | 6 MB |
| 8 30 34 2001 | 2007 2029 | 31,000 | 0.8 s | 12 MB |
| 16 19 | 53 | 0.3 million | 0.8 s | 11 MB |
| 18 19 | 83 | 1.0 million | 3.5 s | 30 MB |
| 24 29 31 37 | none | 1.3 million | 3.1 s | 26 MB |
| 28 29 31 37 | 17 49 | 3.8 million | 11 s | 77 MB |

The times are with AVX-512, and are about a quarter longer with AVX2. A position that's held takes 14 to 25 bytes in these openings, and can take more after a larger one. The search uses every core, unless `STET_CORES` gives it fewer. That changes the counts in `--stats`, but never the winning moves.

**Long, thin openings.** An opening such as `4 6 100001` makes a long, thin game, which takes a while to win but is then quick to play. `solve 4 6 100001` takes about 3 s and 160 MB, and both grow with the square of the large coin. Each reply in that match takes under 0.2 s, with or without `undo`.

**Long lists and huge coins.** An opening may have thousands of coins, in any order: `solve $(seq 10000 19999) 4 5` takes under 0.1 s. But enter huge coins after the small ones. A coin from 2^24 (about 17 million) up needs a search for a payment from those before it. So does any coin in a review, while those before it would be refused as an opening. That search has no limit, and `--think` doesn't cover it. It can take time and memory in proportion to the smallest of the earlier coins: `solve 100000000 100000001 9999999999999999 4 5` needs 16 s and 4 GB, and larger coins need more.

**Thinking.** `--think` limits time but not memory, so a long think on a huge opening can use it all up, and end a match or a review. `play 1000 1001 --computer first --think 1m` has been measured at 2.2 GB. Once the computer has found a win, it takes the time that it needs to keep it, whatever `--think` says, unless the coin that it found is taken back.

**Undo.** The computer keeps what it has worked out, so trying one coin after another is quick. But changing the very coin that its search began with may repeat the search. That's your first coin when it moves second, and also your first coin after it has guessed. It then keeps only the positions whose unpayable amounts are all below 128. That's most of the work in `play 18 19`, but little of it in `play 6 131`.

## How it works

A *position* is the set of amounts that can be paid, with a bit for each amount. It's *narrow* if every unpayable amount is below 128, and otherwise it's *wide*. It's *lost* if the player to move has no winning move. The search plays out each move of its starting position, which is called the *root*, and has three ways to save work.

- It remembers the lost positions in a *memo*. A won position needs no entry, since it's known by its move to a lost one.
- A move is *refuted* once a reply has been found that beats it. The search skips that move in later positions too, for as long as the same reply still beats it.
- An *ender* is a position whose largest unpayable amount isn't 1, and would be made payable by any other move. The player to move always wins it, so a move that leaves one is known to lose, and the search may give up looking for the reply.

| In src/ | What it has |
|-|-|
| main.stet, wording.stet | The command line, and what's printed |
| rules.stet | The game as the claims define it: which amounts are payable, and which positions are won |
| amounts.stet, position.stet, narrow.stet | A position as a bit vector, closed under each new coin by shifts and ORs |
| opening.stet, purse.stet | The rejection of opening coins, from a bit vector of what the earlier ones pay |
| payment.stet, payment_by_bits.stet, payment_by_search.stet | Exact payments, and the quick and the slow way to find one |
| game.stet, computer.stet, play.stet | The rules of a match, the computer's choices, and the turns at the terminal |
| thinking.stet, judgement.stet | A search against the clock, and what its outcome says of a coin |
| review.stet | The remark on each coin of a game, and which are mistakes |
| search.stet, root.stet | The root's moves, shared out among the cores in rounds |
| recall.stet | A look in the memo for the reply to such a move, which saves searching it in a long, thin game |
| line.stet, refutation.stet | The search of one move of the root, and the refuted moves that it skips |
| wide_batch.stet, lookahead.stet, lanes.stet | The lookup of a wide position's moves in the memo, eight at a time |
| endgame.stet, refutation_stack.stet, batch.stet, moves.stet | The same search and lookup for narrow positions, where most of the time goes |
| memo.stet, shard.stet, filter.stet | The memo, as hash tables behind a Bloom filter |
| fingerprint.stet, packing.stet | A position's key in the memo, which loses nothing |
| proofs/ | The lemmas and longer invariants of each module. Like rules.stet, they aren't compiled |

A module's tests are beside it, in a .tests file. Those in src/commands/ run each command on a simulated machine, and the scripts in test/ run the built program. `stet test --thorough --scripts` runs them all, and `stet prove --thorough` checks the proofs.

## What's proved

The compiler proves the following for every input. To see what the proofs take the game to be, read `pays` and `is_won` in src/rules.stet, and `closure` in src/amounts.stet.

- **The winning moves.** Each move that `solve` calls winning really wins, and none is left out, at any width and on any number of cores. That covers each shortcut: the closure by shifts and ORs in all its forms, the memo, the skipping of refuted moves, the keeping of those from one turn to the next, and the giving up on a move that leaves an ender.
- **Payable amounts.** After an opening, and after each coin or `undo` of a match, the bit vector has just the amounts that the coins can pay.
- **Rejection.** In an opening, a match or a review, a coin is rejected exactly if the coins before it can pay it. It comes with a payment that adds up to it exactly, from positive counts of those coins.
- **Refusal.** An opening is refused for a shared factor exactly if its coins have one above 1, and the factor that it's refused with is the greatest that they share. Any other is refused only if it's over the size limit.
- **The same verdict.** Coin lists that leave the same amounts make the very same position, and so get the same winning moves, or else they're both refused.
- **Turns.** A rejected coin leaves the game and the turn as they were. An accepted coin passes the turn, and loses on the spot exactly if it's 1.
- **Undo.** It takes back just the last coin that a person entered and the computer's answer, and gives the turn back to that person. If there's no such coin, it changes nothing. It never takes back a coin of the opening, or one that the computer minted before any person had moved. A match starts with just the accepted coins as its opening, however many there are, and they stay in place through all of its turns.
- **The computer's coin.** The coin that it chooses is never rejected, and is 1 only if nothing else is left. Unless it guesses, it chooses a winning coin if there is one. That's the smallest winner, unless it reports that its time ran out.
- **The computer's guesses.** It guesses, or settles for a winner that may not be the smallest, only when its time is up. It never guesses if it found a win on this turn or the one before, not counting turns that were taken back. It never guesses a coin that it has refuted on this turn, and no coin smaller than its guess wins.
- **Judgements.** However short the time, a coin that's said to win does, and so does a named reply. That reply is the smallest, unless it comes with "perhaps". Each judgement of `--why` is complete. A review says "undecided" or "perhaps" only if its time is up or the position is over the size limit. A shared factor that it names is the greatest.
- **Mistakes.** A coin is called a mistake only if it loses, and the coin that's named would have won in its place.
- **A reply that was just named.** If a review's next coin is that reply, it's judged to win. If it's another, and is judged to lose, it's called a mistake. That the review remembers each reply that it names is only tested.
- **The memo.** No two positions that follow an opening have the same key. A lookup finds just the positions that were put in, however the tables have grown or been merged. A memo that's kept after an `undo` still holds only lost positions.

The proofs begin with the coins that were read. For the winning moves and `--why`, they reach as far as the values that are handed over for printing. In a match or a review, they cover each step by itself: minting a coin, choosing one, taking one back or judging one. The loop that runs those steps and prints their results is only tested, except that it leaves the opening alone.

The proofs don't say that a search ends, or that it never stops with an error. Only minting a coin in a match and finding a payment are proved not to, and even those can run out of memory. Work on several cores is taken to give a plain loop's result, which is Stet's own promise.

## What's checked as it runs

The program checks the following as it runs. A fault in one would stop it with an error, called a panic, and wouldn't give a wrong answer.

- Each index, shift and sum that the compiler couldn't show to be in range. `stet check -v` lists them.
- That no coin is chosen or minted once the game is over.
- That the coins left by an `undo` make a position, and that the computer has had the turn that's taken back.

## What's only tested

Tests cover the following, but no proof does.

- That a search ends, and how fast. That includes whether the shortcuts are taken at all, such as that a batch finds every pair of moves that's in the memo. test/thin.sh and test/lists.sh time thin openings and long lists.
- That millions of positions fit compactly, and the counts in `--stats`.
- The command line and all that's printed. Printed payments, amounts, winning moves, judgements, reviews and undos are compared with a plain model of the game, in src/model.tests.
- The loop of a match: who is asked for each coin, that the coin which was entered or chosen is the one minted, and that 1 is forced only when nothing else is left.
- The names in a review, and the winner's name.
- That `undo` tells the computer to forget how its turn came out, and how much of its work it keeps.
- That `--why` has a line for each amount, in order, and shows it at once.
- That `review` refuses what `solve` does, and that a match's review has just its coins and finds a win in the opening.
- How a search tells that its time is up, which winner the computer then mints or a review names, and that the computer stalls with the largest amount when it's losing.

The tests also go over what's proved, in case a definition is wrong. They compare the winning moves with published results, with the model in all 477 positions that have one to ten unpayable amounts, and with the plain search in src/plain_search.tests in longer games. test/match.sh checks each coin of some whole matches against a new search, and test/judge.sh does the same for `--why`.
