# Reviews

## 2027-01-07, after "Let a rider mark one named rival"
**No bug found.**

### What I tried
- 400 tours of random orders, 100 of them three weeks long, with named men, new leaders and the assistant mixed in. None panicked, and the slowest took about a second. In each, the printed totals, gaps and order of the final standings agreed with the printed stage results.
- 210 one-week tours in a copy that printed every rider's move in each furlong. In 120, I looked for shelter with nobody working in the group, and for a marker who lost his man or didn't chase him. In 90, I looked for a marker who rode away from his man's attack when the two were alone, and measured the groups at the line. All that I saw is allowed by NOTES.md.
- 100 full tours on `auto`. The assistant won 8.
- `on` in odd places, capitals, commas and stars, CRLF, control characters, bytes that aren't text, a 6 MB line, numbers out of range, a last line with no newline, bad options, and the game piped into itself.

### For the owner to decide
NOTES.md gives each of these as a rule, but a player could be hurt by it.
1. **A long line counts as one group, however long it is.** With `--seed 45 --weeks 1` and `auto` twice, Nygaard finishes stage 2 more than 25 seconds after Weiss, and both get 3:41:39. So a lead of that size can be worth nothing. A rider at the head of such a line is sheltered too: I saw one who was 27 seconds ahead of everyone who was working.
2. **Naming a man in a team trial can cost minutes, with no warning in the reply.** This is the open question in NOTES.md. With `--seed 3 --weeks 1`, type `auto`, `auto`, `ease e`, `go 1`, `mark e on simonet`, `ease f`, `go 30` and `go 30`. Eklund takes 43:43. With plain `mark e` he chases, and takes 39:03.
3. **In a trial for single riders, the assistant eases a leader who's no contender,** even one whom the player has just chosen. With `--seed 58 --weeks 2`, type `auto` eight times, `leader duval` and `auto`. Duval, who's 10th overall, takes 46:58. On `push` he takes 40:00.
4. **`quit` or the end of input ends a tour at once, and there are no saved games.** Only the seed and the same lines of input bring it back, and the game keeps no record of those lines.

## 2027-01-07, a second review of the same code
**Two bugs found, both in what the radio says.** Neither changes a time or a place.

### Bugs
1. **A rider who has gone past the favorites is said to be "back with" them, and `go` doesn't stop for him.**
   - **Input:** with `--seed 406 --weeks 1`, type `auto` six times, `auto 38` and `go 5`.
   - **Right answer:** at mile 39, the radio shouldn't put Lozano with the favorites. He's a contender, and is alone, 1:01 ahead of their group, which has Arden in it. `go 1` in place of `go 5` shows that. Any other contender who gets clear of them "has a gap", which stops `go`.
   - **What it did:** it said "Navarro, Sandoval, Joubert, Lozano and Verhaeg are back with the favorites.", and rode on to mile 43. No radio line said that Lozano was ahead.
   - **It happens to the player's riders too.** With `--seed 70`, type `auto` 13 times and `auto 74`. The radio says "Arden\*, Peeters and Moretti are back with the favorites.", just above a list in which Arden leads the stage alone, 0:55 ahead of them. I saw this bug in 10 of 500 one-week tours on `auto`.
2. **When the race splits, the radio can give the size of another group as the favorites'.**
   - **Input:** with `--seed 109 --weeks 1`, type `auto` six times, and read mile 50 of stage 6.
   - **Right answer:** 13. NOTES.md says that the favorites are the group with the most contenders, and that group has 13 riders.
   - **What it did:** it said "The race splits, leaving 8 in the favorites' group." Three lines later, it said that those same eight "lead the favorites by 0:28".
   - **Another:** with `--seed 469 --weeks 1` and `auto` twice, mile 70 of stage 2 has both "leaving 7 in the favorites' group" and "The favorites are at the front, in a group of 5." The count disagreed with the favorites' group in 11 of those 500 tours.

### What I tried
- The radio, which the last review didn't check. In a copy that printed every clock, I compared its news of gaps, catches, drops, returns and splits with the groups on the road, in 120 full tours on `auto`. I looked for the two bugs in 500 more of one week, and then saw each example above in the program as it's committed.
- 24 two-week tours, ridden in steps of different sizes. `go 1`, `go 999` and empty lines gave the same results. So did `auto`, `auto 7`, and `auto 1` with a look after each mile.
- In 60 full tours, `times`, `results`, `tour`, the radio's winners and the closing count of wins agreed, and each week had the stages that NOTES.md gives.
- 4,000 opening stages on `auto`. Each team won between 484 and 517, so its place in the list gave it no edge.
- 120 team trials, with the assistant and without, and with the leader eased at the start. From a normal start, the assistant was never slower than leaving all seven on `push`.
- A real terminal, with an arrow key and Ctrl-D in the middle of a line; a pipe that waits for each reply; a full disk; a folder as input; and the largest seed.

### For the owner to decide
1. **Guards give no cover to a leader who's on `ease`, but still pay for it.** Neither `help` nor NOTES.md says so. With `--seed 2 --weeks 1`, type `ease a`, `guard e f` and `go 20`. Arden is in the bunch with 38% shelter, just as he is with no guards, while theirs falls from 38% to 28%. On `sit` he has 56%.
2. **A contender can ride past a marker with no answer.** `mark` follows only an attack, and chases only behind the favorites. In the first bug's tour, Lozano goes from just behind Arden to 1:01 ahead of him in a mile, while Arden is on `mark` and ends it with 95% of his burst.
3. **Changing `attack` to `fetch` leaves the rider on `lead`,** though he never attacked. With `--seed 3 --weeks 1`, type `attack c`, `fetch c`, `go 1` and `go 39`. Costa was on `sit`, but works at the front after his fetch, and has 8% fatigue in place of 4%. NOTES.md says only that he "goes back to his earlier order".
