# Notes

## Open questions
Should a header whose cell spans lines always be refused? A ditto mark that ends the header, with another that starts the next line, joins that line to the header. That doubles the columns, and so the commas that make a row's worth. If every later row is joined in the same way, the file is accepted without some of its players, and only the warning of short frames tells of it. For now it's accepted, since other cells may span lines.

## Rules that must always hold
1. At every grid point, the two teams' probabilities sum to one.
2. The team that can get to a point sooner is never the less likely to win it. With `--offside`, that's the team whose quickest onside player does.
3. Every grid point is the center of a cell inside the pitch, and there are columns times rows of them.
4. The cells that each team controls and the contested cells add up to the number of points, in each frame and over all that the `all` row counts.
5. A player id that appears twice in a frame is rejected along with its line, and so is a player with no team.
6. In every picture, the attacking team plays from left to right, going by what the file last said at or before that frame, or else by the options. That includes what it said in frames that `--frames` skips.
7. A file with a player beyond the run-off never gives a table or a picture, and nobody within it is rejected for where they stand.
8. Any bad line refuses the whole file, even in a frame that `--frames` skips. Leaving it out would give the missing player's space to the other team, in a picture that looks right.
9. No defender is ever left out, nor an attacker who's on the ball, or level with or behind the halfway line, the ball or the second-last defender. In a judged frame, every other attacker is.
10. `--offside` never raises the attackers' probability at any point.
11. Without `--offside`, the ball's place never changes a probability.
12. Each chosen frame gets exactly one row and one picture, and no other frame gets either. Without `--frames`, every frame is chosen.
13. A run that succeeds warns exactly when a chosen frame is short.
14. A file with a player above the speed limit never gives a table or a picture, and nobody within it is rejected for their speed.
15. The `all` row's counts are the sums over just the chosen frames that have players.

## Other rules
- Rows may come in any order, and frames are printed in order of their numbers. Other columns are ignored, even if they share a name, but a column that's used can't be given twice.
- The file has to be UTF-8, even in the columns that are ignored. A byte that isn't is named by the line that it's on, even in a row that spans lines.
- ASCII spaces and tabs around a cell are ignored, even a quoted one. So is the case of ASCII letters in column names, the names of the teams and the ball, and directions, but not in ids.
- An id is unique across both teams, so two players can't both be `9`. The ball's id is no player's, so it may be `9` too.
- A bad row is listed once, for the first fault that's found. It still counts as an appearance of its id, if its frame and id can be read, or as its frame's ball row, if its frame and team can.
- A line's number counts blank lines, and line breaks inside quotes. A row that spans lines is named by its first.
- A row for a referee is rejected, since it's on neither team. So is a row for `ball`, if `--ball` gives another name.
- A team can only be called `ball` if `--ball` gives the ball another name. A name of nothing but spaces is blank.
- Each ball row after a frame's first is a "second ball", whatever else is wrong with its cells, short of a stray quote.
- A row with the wrong number of cells is rejected, and none of its cells is read.
- A stray quote is named in place of any other fault of its row, or of the header. After one in the header, no row is checked. A CR with no LF isn't a line break in a cell.
- A misplaced or unclosed quote, or a CR with no LF, is the last fault that's listed. It's named by the line that it's on.
- A file with no frames is refused.
- A number in `--frames` is ASCII digits alone, with no sign, and may be of any size. Tabs and line breaks around an item are ignored like spaces, but a space inside one, as in `5 - 9`, is a bad option. If `--frames` is given twice, the last list counts, as with any option.
- An item that matches no frame is named without the spaces around it, and only if the file is otherwise good and has frames. Not even the folder is made.
- Any of a frame's lines may fill in `attacking` and `home_direction`, but a line that contradicts an earlier one is rejected. A rejected line says nothing about the attack. A frame may differ from the frame before it.
- If a frame has only one team's players, that team controls the whole pitch. So do the defenders, if every attacker is offside.
- A frame whose only row is a lost ball's is still a frame, with a row in the table and a picture.
- A frame with no players is short, so half time is warned of. A run that fails gives no warning.
- The 2 meters of being on the ball allow a picometer for rounding, so that a player at 33.7 is on a ball at 31.7.
- Players in the run-off count, even if they're outside the picture. A velocity may be above the top speed.
- The speed limit allows about one part in 10^15 for rounding, so that a speed that's exactly at it is accepted in any decimals. Neither `vx` nor `vy` may be above it at all. A player who's both off the pitch and too fast is called off the pitch.
- The run-off's limit is rounded to a nanometer where that widens it, so that with `--length 90.1 --run-off 0.3`, an x of 45.35 is exactly at it.
- Probabilities are rounded to millionths before they're compared with the threshold, which is at least 0.5 and less than 1.
- The teams' shares are rounded to a tenth of a percent, and the contested share is what's left of 100%.
- The flip is a half turn and not a mirror image, so a left winger stays on the attack's left.
- A player's disc covers the arrow of one who's barely moving: under about 1 meter a second, on a full-size pitch.
- A ball that's off the pitch is drawn too, if it's inside the picture.
- The offside line is yellow with a dark edge. It's drawn over any marking that it falls on. A cross lies over every player's disc, and under the ball. It stops shrinking in pictures under about 350 pixels, where it hides most of its disc.
- Colors are interpolated between grid points. On a pitch under 90 by 45 meters, the markings shrink to fit.
- The folder needn't be empty. A picture replaces any file of the same name, even the tracking file. Other files in the folder stay, including an earlier run's pictures.
- To keep the arithmetic sound, numbers have wide ranges: sides from 1 to 1,000 meters, up to 10,000 columns and rows, a reaction time up to 1,000 seconds, a top speed from 0.001 to 1,000, and pictures from 100 to 10,000 pixels.
