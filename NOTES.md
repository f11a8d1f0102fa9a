# Notes

## Open questions
- **Does a rejected line stop the run?** The spec says that a repeated id, or a player with no team, "is rejected along with its line". Here every such line is named by its number, and the whole file is refused. Leaving the line out and carrying on would give the missing player's space to the other team, in a picture that looks right.

## Rules that must always hold
1. At every grid point, the two teams' probabilities sum to one.
2. The team that can get to a point sooner is never the less likely to win it.
3. Every grid point is the center of a cell inside the pitch, and there are columns times rows of them.
4. The cells that each team controls and the contested cells add up to the number of points.
5. A player id that appears twice in a frame is rejected along with its line, and so is a player with no team.
6. In every picture, the attacking team plays from left to right.
