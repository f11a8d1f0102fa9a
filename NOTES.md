# Notes

## Rules that must always hold
1. At every grid point, the two teams' probabilities sum to one.
2. The team that can get to a point sooner is never the less likely to win it. With `--offside`, that's the team whose quickest onside player does.
3. Every grid point is the center of a cell inside the pitch, and there are columns times rows of them.
4. In each frame, the cells that each team controls and the contested cells add up to the number of points. The `all` row's counts are the sums over just the chosen frames that have players.
5. A player id that appears twice in a frame is rejected along with its line, and so is a player who has no team, is beyond the run-off or is above the speed limit. Nobody within the run-off is rejected for where they stand, nor anybody within the limit for their speed.
6. A file with any bad line never gives a table or a picture, even if the line is in a frame that `--frames` skips. Leaving it out would give the missing player's space to the other team, in a picture that looks right.
7. In every picture, the attacking team plays from left to right, going by what the file last said at or before that frame, or else by the options. That includes what it said in frames that `--frames` skips.
8. No defender is ever left out, nor an attacker who's on the ball, or level with or behind the halfway line, the ball or the second-last defender. In a judged frame, every other attacker is.
9. `--offside` never raises the attackers' probability at any point, and without it the ball's place never changes a probability.
10. Each chosen frame gets exactly one row and one picture, and no other frame gets either. Without `--frames`, every frame is chosen.
11. A run that succeeds warns exactly when a chosen frame is short, and a run that fails never does.

## Other rules

### Reading the file
- Columns that aren't used are ignored, even if they share a name, but a column that's used can't be given twice.
- ASCII spaces and tabs around a cell are ignored, even a quoted one. So is the case of ASCII letters in column names, the names of the teams and the ball, and directions, but not in ids.
- An id is unique across both teams, so two players can't both be `9`. The ball's id is no player's, so it may be `9` too.
- A row that's neither a team's nor the ball's is rejected. That includes a referee's, and one for `ball` if `--ball` gives another name.
- Any of a frame's lines may fill in `attacking` and `home_direction`, but one that contradicts an earlier line of that frame is rejected. A rejected line says nothing about the attack.
- A frame whose only row is a lost ball's is still a frame. A file with no frames is refused.

### Listing the bad lines
- A bad row is listed once, for the first fault that's found. A stray quote comes before any other fault of a row or of the header, a second ball before whatever else is wrong with its cells, and being off the pitch before being too fast.
- A bad row still counts as an appearance of its id, if its frame and id can be read, or as its frame's ball row, if its frame and team can. A row with the wrong number of cells is rejected, and none of its cells is read.
- A line's number counts blank lines, and line breaks inside quotes. A row that spans lines is named by its first, but a byte that isn't UTF-8 is named by the line that it's on, even in a column that's ignored.
- A misplaced or unclosed quote, or a CR with no LF, is the last fault that's listed, and is named by the line that it's on. No row is checked after a stray quote in the header.
- Inside quotes, a CR with no LF isn't a line break.

### The options
- A team can only be called `ball` if `--ball` gives the ball another name. A ball's name of nothing but spaces is blank.
- If an option is given twice, the last one counts, even for `--frames`.
- A number in `--frames` is ASCII digits alone, with no sign, and may be of any size. Tabs and line breaks around an item are ignored like spaces, but a space inside one, as in `5 - 9`, is a bad option.
- An item that matches no frame is named without the spaces around it, and only if the file is otherwise good and has frames. Not even the folder is made.
- To keep the arithmetic sound, numbers have wide ranges: sides from 1 to 1,000 meters, up to 10,000 columns and rows, a reaction time up to 1,000 seconds, a top speed from 0.001 to 1,000, and pictures from 100 to 10,000 pixels.

### The numbers
- If a frame has only one team's players, that team controls the whole pitch. So do the defenders, if every attacker is offside.
- Players in the run-off count, even if they're outside the picture, and a velocity above the top speed counts in full.
- Probabilities are rounded to millionths before they're compared with the threshold, which is at least 0.5 and less than 1.
- The teams' shares are rounded to a tenth of a percent, with a tie going to the even digit, and the contested share is what's left of 100%.
- The 2 meters of being on the ball allow a picometer for rounding, so that a player at 33.7 is on a ball at 31.7.
- The run-off's limit is rounded to a nanometer where that widens it, so that with `--length 90.1 --run-off 0.3`, an x of 45.35 is exactly at it.
- The speed limit allows about one part in 10^15 for rounding, so that a speed that's exactly at it is accepted in any decimals. Neither `vx` nor `vy` may be above it at all.

### The pictures
- The flip is a half turn and not a mirror image, so a left winger stays on the attack's left.
- Colors are interpolated between grid points. On a pitch under 90 by 45 meters, the markings shrink to fit.
- A player's disc covers the arrow of one who's barely moving: under about 1 meter a second, on a full-size pitch.
- A ball that's off the pitch is drawn too, if it's inside the picture. One that's exactly on a player hides their team's color.
- The offside line has a dark edge, and is drawn over any marking that it falls on. A cross lies over every player's disc, and under the ball. It stops shrinking in pictures under about 350 pixels, where it hides most of its disc.
- A picture replaces any file of the same name, even the tracking file. Other files in the folder stay, including an earlier run's pictures.
