# Reviews

## 2027-01-09, at 62fd4b6 (a second look, where the review below didn't go)

**No bug was found.**

### What was tried
- `solve --why` on 1,700 middling openings, against a plain search written separately in C. Over 1,000 had an unpayable amount of 128 or more, up to 1,393, and some ended near a word's edge. Each ran on one to four cores, in a build without AVX-512, and with `STET_CORES` from 8 to 256. Every winning move and judgement agreed.
- `--why` on 19 openings with up to 100,000 amounts. It was always quicker than the separate runs, as estimated from about 40 of them each, and agreed with those.
- 156 openings with coins of up to eight digits, which the build before the tuning (981b344) solves within 1.5 s. The output was the same, and none took much more time or memory.
- The computer keeping a win, which has no time limit: up to six replies in each of 978 won matches, at `--think 1s`. No answer took more than 1.3 s, or twice its first search if that was longer.
- The computer's first turn at `--think 1s`, on 950 openings with huge coins or very many. None panicked. The slowest took 4.4 s, apart from the long lists in 1 below.
- Whole matches of up to 1,011 turns between two computers, with `--review`. None had a guess, a mistake or an undecided coin.
- A reader that stalls for two minutes, an answer that stalls halfway, non-blocking pipes, stopping and resuming, Ctrl-C, a byte-order mark, a line of 30 MB, a small stack, and odd spellings of coins and times.
- README.md's table. Its moves, counts and memory held, and its times roughly did.

### For the owner to decide
Both give right answers, and need an opening that a club is unlikely to enter, so neither is counted as a bug.

1. **A long list of rising coins takes minutes to check.** `solve $(seq 10000 19999) 4 5` is silent for 115 s, though no coin is rejected. With the run of coins reversed, it gives the same answer in 0.05 s. Twice the coins take about eight times as long, and `play $(seq 1000 5000)` waits 7 s before its first question. The search for a payment was settled to have no limit, but README.md warns only of huge coins, and not of many. Do long lists matter?
2. **The same coin, tried again after `undo`, can take as long as it first did,** even when the computer has found its win and has kept its search. In `play 4 6 100001 --computer first`, after its 100003, the answers `99999`, `undo`, `99999` take 2.5 s for each coin. README.md says that trying one coin after another is quick, unless the search's first coin is changed. With 10001 in the opening it is, at 0.02 s. These openings also got slower with the tuning: `solve 4 6 300001` takes 39 s, where it took 14 s, and 1.4 GB in both builds. Do openings this wide matter?

## 2027-01-09, at 31404ae (after `undo`)

**No bug was found.**

### What was tried
- About 80,000 random runs of `solve --why`, `review` and `play --review`, on one to four cores, against a separate model. The matches had every seating, repeated undos, rejected coins, slips of the keys and quitting. Each line and exit code agreed, and each payment added up.
- About 1,300 larger matches, with 92,000 coins and many undos, at `--think` from 0 to 300 ms. None panicked, and no answer took more than twice that time plus 0.7 s, even when the computer was keeping a win.
- Each coin above 3 after the computer's first in `18 19`, `20 21`, `6 131` and `7 150`, with an `undo` between. The slowest answer took 2 ms, so the ticket's 179, 172 and 160 are answered at once.
- Four whole matches without `undo`, in this build and the one before the ticket. The output was the same, and so was the time, within noise.
- Both sides of the size limit, `undo` and `--review` near it, coins of 2^63 − 1, openings with a 1, wrong command lines, CRLF, bytes that aren't UTF-8, a terminal with Ctrl-D, closed input, a full disk, and the program piped into itself.

### For the owner to decide
README.md or NOTES.md names each of these, so none is counted as a bug.

1. **Trying other coins can repeat the whole search.** In `play 6 131`, the answers `649`, `undo`, `643`, `undo`, `649` take 0.7 s for each coin, even the one that was tried before. It also happens when the computer moves first but guesses: in `play 5 1001 --computer first`, after its guess of 424, each of 1267, 1262 and 1257 takes about 7 s, with an `undo` between. Is that enough for "go on using what it has already worked out, where it can"?
2. **A long think on a huge opening can use up a laptop's memory,** and the match would be lost with it. `play 65536 65537 --computer first` takes 6 GB, and 11 GB with `--think 2m`. Even `play 1000 1001 --computer first --think 1m` takes 2.2 GB. Should the computer also guess when memory runs short?
3. **`--think` doesn't bound a review of huge coins.** `review 1000000000 1000000001 999999998999999999 3 2 --think 1s` was silent on its third coin for 53 s, and was stopped by hand at 14 GB. An earlier ticket settled that the search for a payment has no limit, so this is only a reminder of what that costs.

### What's called proved
Three slips were made together in a scratch copy. All 398 claims were still proved, though each slip broke a rule that README.md called proved. The committed program has none of them.

| The slip | What that copy did |
|-|-|
| `Game.new` miscounts the opening's coins | In `play 6 7 8 9 --computer neither`, `undo` took back the opening's 9 |
| `Player.take_turn` forces 1 while 3 is left | In `play 2 5 --computer first`, the computer minted 1 |
| `Judgement.reply` forgets a reply | `review 4 5 6` didn't call 6 a mistake |

The first is part of the `undo` ticket's "Must hold" 1, so it's the one most worth a claim.
