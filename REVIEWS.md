# Reviews

## 2027-01-07, at ee6bb8e
**No bug found.**

### What was tried
- 1,500 random files against a separate model written from README.md, with shuffled rows, level players, exactly 2 meters from the ball, balls on the lines, carried-over attacks and `--frames` lists. Every table and every set of pictures' names matched.
- Pictures, by eye, and the same play turned half round, which gave the same pixels to within 1 in 255.
- Odd text: a byte-order mark, CRLF, UTF-16, quotes with spaces and line breaks, `nan`, the largest frame number, a file given twice, the command's own table, and options at and past their limits.
- Links, pipes, a full disk, a closed output, a folder in a picture's place, and four runs into one folder at once.
- A match of 135,000 frames, in order, shuffled, all quoted and with half its lines bad. Each was read in under 6 seconds and 900 MB. 251 full-size frames of it took 9 seconds, and 60,000 small ones 43.

### For the owner to decide
No rule forbids any of these, but each exits with 0 and no warning, and could mislead an analyst. The likeliest to hurt come first.

1. **A file that's cut short at the end of a line looks whole.** Nothing checks how many players a frame has. Without the last 6 lines of examples/counterattack.csv, home has 83.7% of frame 50 and not 64.6%, and without the last 11 it has 100%. Should a frame with a team missing, or far fewer players than the others, get a warning?
2. **A misspelled optional column is ignored like any other.** Take examples/offside.csv, negate its positions and velocities, and add `left` on every row. Under the header `home_direction`, `--offside` gives home 56.4% of frame 0 with nobody offside. Under `home direction` it gives 27.6% with 3 offside. Should a near miss of a column's name be refused?
3. **Wrong units that fit the ranges aren't noticed.** In counterattack.csv, home has 61.0% overall. With velocities in centimeters a second it has 19.8%, and with positions from 0 to 1 it has 42.6%. README.md warns of the positions, but not the velocities. Should an impossible speed be a bad line?
4. **A frame with no players counts in the `all` row, as wholly contested.** Adding `75,,ball,,,,` to counterattack.csv takes the overall contested share from 7.7% to 30.7%. A file that keeps its ball rows through half time would be skewed in the same way. Should such frames be left out of `all`?
5. **A second `--frames` drops the first.** `--frames 0 --frames 50` gives frame 50 alone. Should the lists add up, or the repeat be refused?

## 2027-01-07, second review, at 2daf21f
**No bug found.** This one looked where the first didn't.

### What was tried
- 600 random sets of options against a separate model, with tall, square and thin pitches, grids of one row or column, and the model's settings at their limits. Every count matched, and spot checks of the blend and the players' discs found nothing wrong. Also 30 ways to write a color.
- examples/offside.csv rewritten 2,000 ways, with shuffled columns, spaces around quotes, mixed line endings, and notes that look like rows. Each gave the same table, or named just the bad lines that were planted. 4,000 copies with damaged bytes gave no panic.
- Spellings of numbers, and files as spreadsheets and R write them. A frame written `1.0` or `1e+05`, a ball at `NA`, and a line of only spaces or commas are each refused by line.
- Runs that were interrupted or killed, whose file was emptied, or whose folder was moved. No picture was left half written under its own name, and the moved folder gave exit code 2. Also odd paths, and a slow pipe. A link in a picture's place, which led to the tracking file, was refused.
- A match of 135,000 frames with 18,000 items in `--frames` took 24 seconds. With 70 more columns, over 4 GB in all, one frame of it took 25 seconds and 9 GB of memory. Memory didn't grow over 2,000 pictures.

### For the owner to decide
As above, no rule forbids these, and each exits with 0 and no warning. The likeliest to hurt come first.

1. **With the goalkeeper untracked, an onside player is called offside.** Data taken from a broadcast often lacks the keeper, and the line then falls back by one defender. In frame 25 of examples/offside.csv, move home's 9 to an x of 24.5, and nobody is offside. Drop the row of away's keeper, 21, and the 9 is crossed out. Should a frame with few defenders, or none near the goal, go unjudged?
2. **A change of ends isn't noticed.** A whole match with no `home_direction` column has one half judged toward the wrong goal. Negate the positions and velocities in offside.csv, and `--offside` gives home 27.6% of frame 0 with 3 offside, and not 56.4% with none. It's the harm of the first review's second case, with no misspelling needed. Should there be a warning when the teams seem to stand at the wrong ends?
3. **Two stray quotes in an ignored column swallow the rows between them.** Add a `note` column to examples/counterattack.csv, blank but for a ditto mark, `"`, on lines 13 and 23. Ten players vanish, and home has 86.2% of frame 0 and not 56.4%. That's valid CSV, but it's the harm that rule 8 of NOTES.md guards against. Should a cell that spans lines get a warning?
4. **The ball hides the team of a player who's exactly under it,** as when a file gives the ball its carrier's position. With both at (10, 10), no pixel of the disc has the team's color, where 156 do without the ball. Should the ball be smaller?
5. **A player can be counted as offside, and not be in the picture.** The margin is under 6 meters, and the run-off is 10. Stand home's 9 still at an x of 60 in frame 25 of offside.csv, and the table says 1, but the picture has no cross. NOTES.md allows it. Should such a player be marked at the picture's edge?
