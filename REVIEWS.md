# Reviews

## 2027-01-07, after "Let a rider mark one named rival"
**No bug found.**

### What I tried
- 400 tours of random orders, 100 of them three weeks long, with named men, new leaders and the assistant mixed in. None panicked, and the slowest took about a second. In each, the printed totals, gaps and order of the final standings agreed with the printed stage results.
- 210 one-week tours in a copy that printed every rider's move in each furlong. In 120, I looked for shelter with nobody working in the group, and for a marker who lost his man or didn't chase him. In 90, I looked for a marker who rode away from his man's attack when the two were alone, and measured the groups at the line. All that I saw is allowed by NOTES.md.
- 100 full tours on `auto`. The assistant won 8.
- `on` in odd places, capitals, commas and stars, CRLF, control characters, bytes that aren't text, a 6 MB line, numbers out of range, a last line with no newline, bad options, and the game piped into itself.

### For the owner to decide
NOTES.md gives each of these as a rule, but a player could be hurt by it.
1. **A long line counts as one group, however long it is.** With `--seed 45 --weeks 1` and `auto` twice, Nygaard finishes stage 2 more than 25 seconds after Weiss, and both get 3:41:39. So a lead of that size can be worth nothing. A rider at the head of such a line is sheltered too: I saw one who was 27 seconds ahead of everyone who was working.
2. **Naming a man in a team trial can cost minutes, with no warning in the reply.** This is the open question in NOTES.md. With `--seed 3 --weeks 1`, type `auto`, `auto`, `ease e`, `go 1`, `mark e on simonet`, `ease f`, `go 30` and `go 30`. Eklund takes 43:43. With plain `mark e` he chases, and takes 39:03.
3. **In a trial for single riders, the assistant eases a leader who's no contender,** even one whom the player has just chosen. With `--seed 58 --weeks 2`, type `auto` eight times, `leader duval` and `auto`. Duval, who's 10th overall, takes 46:58. On `push` he takes 40:00.
4. **`quit` or the end of input ends a tour at once, and there are no saved games.** Only the seed and the same lines of input bring it back, and the game keeps no record of those lines.
