# The Last New Coin

Two players take turns minting a coin whose value no combination of earlier coins can pay, and whoever mints 1 loses. This is Conway's game of Sylver Coinage. Give the command some opening coins, and it prints every winning move, or plays a match.

    stet build -o tmp/last-new-coin

## Solve an opening

    $ tmp/last-new-coin solve 5 7 17
    17 is rejected, since earlier coins pay it: 17 = 2×5 + 7
    Unpayable (12 amounts): 1 2 3 4 6 8 9 11 13 16 18 23
    The player to move wins.
    Winning moves: 8

`--stats` adds how much work and memory the search took. An opening such as `4 6`, whose coins share a factor, is refused with an explanation.

## Play a match

    $ tmp/last-new-coin play 2 5
    Unpayable (2 amounts): 1 3
    Player, your coin: 3

    Unpayable (1 amount): 1
    Computer has to mint 1.

    Player wins.

Enter a coin, or `quit`. The computer moves second, unless you pass `--computer first`, `both` or `neither`. If it can't solve a position in ten seconds, it guesses and says so. `--think 2m` gives it longer.

The exit code is 1 for a refused opening, 2 for a wrong command line, and 3 for an unfinished match.

## How far it goes

| Opening | Winning moves | Positions held | Time, on four cores | Peak memory |
|-|-|-|-|-|
| 6 101 | 61 | 16,000 | 0.1 s | 4 MB |
| 5 201 | 202 | 33,000 | 0.5 s | 6 MB |
| 8 30 34 2001 | 2007 2029 | 31,000 | 0.8 s | 12 MB |
| 16 19 | 53 | 0.3 million | 0.8 s | 11 MB |
| 18 19 | 83 | 1.0 million | 3.5 s | 30 MB |
| 24 29 31 37 | none | 1.3 million | 3.1 s | 26 MB |
| 28 29 31 37 | 17 49 | 3.8 million | 11 s | 77 MB |

Only lost positions are held, since a won one is known by its move to one of those. The times are with AVX-512, and are about a quarter longer with AVX2. The search uses every core, unless `STET_CORES` gives it fewer. That changes the counts in `--stats`, but never the winning moves.

The work grows exponentially, and `solve` never guesses: on an opening such as `100 101`, it runs until you stop it or memory runs out.

## How it works

| In src/ | What it has |
|-|-|
| amounts.stet, position.stet, narrow.stet | A position as a bit vector, closed under each new coin by shifts and ORs. A narrow one fits in 128 bits |
| memo.stet, shard.stet, filter.stet | The lost positions, in hash tables behind a Bloom filter, at 14 to 25 bytes each |
| fingerprint.stet, packing.stet | A position's key, which loses nothing |
| search.stet, root.stet | The opening's moves, shared out among the cores in rounds |
| line.stet, wide_batch.stet, lookahead.stet | The search of one such move. It skips a later move for as long as the same reply still refutes it, and looks up the others eight at a time |
| endgame.stet, batch.stet, moves.stet, refutations.stet | The same search for narrow positions, where most of the time goes |
| payment.stet, opening.stet | Exact payments, and the rejection of opening coins |
| game.stet, computer.stet, play.stet | The rules of a match, the computer's choices, and the turns at the terminal |
| main.stet, wording.stet | The command line, and what's printed |

## What's proved

- An opening is refused for a shared factor exactly if its coins have one above 1, and the factor that it's refused with divides them all.
- A payment adds up to its amount exactly, from positive counts of the coins on offer. The proof rests on a check, made on every call, that no count is below 1.
- In a match, a rejected coin comes with such a payment from earlier coins, and leaves the game and the turn as they were. An accepted coin passes the turn, and loses on the spot exactly if it's 1.

## What's only tested

- Which amounts are payable, which coins are rejected, and that a payment is found whenever there is one. These are compared with a plain model of the game, in src/model.tests.
- The winning moves. They're compared with the model in all 477 positions that have one to ten unpayable amounts, and in generated larger ones. Longer games are compared with the plain search in src/plain_search.tests, on one worker and on several.
- That coin lists which leave the same amounts get the same verdict. The search is never told the coins.
- That an opening's coin is paid only from the coins before it.
- That no two positions have the same key, that the memo loses none, and that millions fit compactly.
- The computer's play, the command line, and all that's printed, including the winner's name.
