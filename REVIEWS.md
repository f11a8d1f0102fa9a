# Reviews

## 2027-01-07, at ee6bb8e
**No bug found.**

### What was tried
- 1,500 random files against a separate model written from README.md, with shuffled rows, level players, exactly 2 meters from the ball, balls on the lines, carried-over attacks and `--frames` lists. Every table and every set of pictures' names matched.
- Pictures, by eye, and the same play turned half round, which gave the same pixels to within 1 in 255.
- Odd text: a byte-order mark, CRLF, UTF-16, quotes with spaces and line breaks, `nan`, the largest frame number, a file given twice, the command's own table, and options at and past their limits.
- Links, pipes, a full disk, a closed output, a folder in a picture's place, and four runs into one folder at once.
- A match of 135,000 frames, in order, shuffled, all quoted and with half its lines bad. Each was read in under 6 seconds and 900 MB. 251 full-size frames of it took 9 seconds, and 60,000 small ones 43.

### For the owner to decide
No rule forbids any of these, but each exits with 0 and no warning, and could mislead an analyst. The likeliest to hurt come first.

1. **A file that's cut short at the end of a line looks whole.** Nothing checks how many players a frame has. Without the last 6 lines of examples/counterattack.csv, home has 83.7% of frame 50 and not 64.6%, and without the last 11 it has 100%. Should a frame with a team missing, or far fewer players than the others, get a warning?
2. **A misspelled optional column is ignored like any other.** Take examples/offside.csv, negate its positions and velocities, and add `left` on every row. Under the header `home_direction`, `--offside` gives home 56.4% of frame 0 with nobody offside. Under `home direction` it gives 27.6% with 3 offside. Should a near miss of a column's name be refused?
3. **Wrong units that fit the ranges aren't noticed.** In counterattack.csv, home has 61.0% overall. With velocities in centimeters a second it has 19.8%, and with positions from 0 to 1 it has 42.6%. README.md warns of the positions, but not the velocities. Should an impossible speed be a bad line?
4. **A frame with no players counts in the `all` row, as wholly contested.** Adding `75,,ball,,,,` to counterattack.csv takes the overall contested share from 7.7% to 30.7%. A file that keeps its ball rows through half time would be skewed in the same way. Should such frames be left out of `all`?
5. **A second `--frames` drops the first.** `--frames 0 --frames 50` gives frame 50 alone. Should the lists add up, or the repeat be refused?
