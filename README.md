# Pitch Control Surface

Shows which team would win a loose ball at each point of a football pitch. It reads tracking frames, prints the share of the pitch that each team controls, and writes a PPM picture of each frame.

    stet build
    tmp/main examples/counterattack.csv out/pictures

```
  frame     home     away  contested  home_cells  away_cells  contested_cells
      0    56.4%    36.5%       7.1%        4024        2608              508
     25    62.2%    29.0%       8.8%        4440        2070              630
     50    64.6%    28.3%       7.1%        4612        2020              508
    all    61.0%    31.3%       7.7%       13076        6698             1646
```

The pictures are named by frame, as in frame-000025.ppm. Home is orange and away is blue, and they blend to gray where the chances are even. A player's arrow ends where they'd be in a second. The attacking team plays left to right, and the arrow above the pitch has its color.

## The model
A player keeps their velocity for the reaction time, and then runs straight to the point at top speed. A team's time is that of its quickest player. A team that arrives `lead` seconds sooner wins the ball with the probability `1 / (1 + exp(-sharpness * lead))`. It controls a cell if its probability at the center is above the threshold, and a cell that neither team controls is contested.

    tmp/main examples/counterattack.csv out/pictures --reaction-time 0.5 --top-speed 7 --sharpness 2 --threshold 0.7

The defaults are 0.7 seconds, 5 meters a second, 4 and 0.6. `--help` lists the options for the pitch (105 by 68 meters), the grid (105 by 68 cells), the colors and the picture's size.

## The input
A CSV file, or `-` for standard input, with a row for each player in each frame.

| Column | Holds |
|-|-|
| `frame` | a whole number, 0 or more |
| `id` | any text that's unique within the frame |
| `team` | `home` or `away`, or the names that you give to `--home` and `--away` |
| `x`, `y` | meters **from the center spot**, with x to the right along the pitch, and y up |
| `vx`, `vy` | meters a second |
| `attacking` (optional) | the attacking team, named as in `team` |
| `home_direction` (optional) | `left` or `right`, the way that home plays |

A frame that doesn't give `attacking` takes it from the nearest lower-numbered frame that does, in whatever order the rows come. So does `home_direction`, separately. Nothing carries backwards: until the first frame that gives a column, `--attacking` (home by default) or `--home-direction` (right by default) serves.

A line is bad if its player stands more than the run-off beyond a goal line or a touchline, wherever their velocity leads. `--run-off METERS` is from 0 to 1,000,000, and 10 by default, so by default x may be from -62.5 to 62.5, and y from -44 to 44. That catches most data that's measured from a corner, or in centimeters. The command doesn't guess at origins or units, and **wrong data that fits inside the run-off, such as positions from 0 to 1, isn't noticed.**

If any line is bad, the command lists the bad lines by number, writes nothing and exits with 1. If the file isn't UTF-8, it names only the first line with such a byte, and no other fault. It exits with 2 for a bad option, or a file that can't be read or written. That includes the table, so a closed pipe, as after `| head`, ends the run with a message.

## What's proved and what's tested
Proved:
- At every grid point, the two teams' probabilities sum to exactly one.
- Every grid point is inside the pitch, within a nanometer of its cell's center, and there are columns times rows of them.
- A team's time at a point is that of its quickest player. The formula for a player's time is only tested.
- Each team's count is the number of cells where it's above the threshold. With the contested cells, a frame's counts add up to the number of points.
- The `all` row's counts are the sums of the frames' counts, and add up to the number of points times the number of frames.
- The three shares are never negative, and add up to exactly 100%. Printing the counts and the shares is only tested.
- No picture or row of the table comes from a file with a player more than a nanometer beyond the run-off of the options' pitch, and a row isn't bad for a position within it. That a limit with decimals, such as 45.35, is met exactly is only tested.
- One row with no team, with a player beyond the run-off, or with the frame and id of a row above it, is enough to refuse the file, and its line is in the list of bad lines, unless the file isn't UTF-8, the header is refused or broken CSV comes first. The command then exits with 1, before any picture or row of the table. Printing the list is only tested.
- A UTF-8 file whose header is accepted, whose CSV is unbroken and whose rows are all good is read without complaint, and no other file is. Its frames come out once each and in order, with exactly their rows' players, and the attacking team and direction that those rows give.
- Each frame is painted and counted with its own players, on the pitch and grid that the options give. Its attacking team and its direction are each the last that the file gives at or before that frame, or else the options'.
- A run that gets to its end has saved as many pictures as there are frames, and one that stops at a failure doesn't exit with 0.
- In every picture, the mapping between the pitch and the pixels puts the attack from left to right, with its left wing at the top. That holds for where things are drawn, down to a centimeter on the pitch, and for the place that a pixel takes its color from. What's painted there is only tested.

The proofs about the file start from the rows that the CSV library reads. Dropping the spaces around quotes, matching the header's names, finding a row's cells by them, and counting the line that a row is on, are only tested.

Checked on every call: the team that arrives sooner gets at least an even chance.

Only tested:
- The probabilities' values, and the blend at each pixel, which are both compared with plain models.
- The players, their arrows, the markings and the arrow above the pitch, and saving each picture under its frame's name.
- Reading the options, and that the model's settings, the teams' names, the colors and the size take effect.
- Refusing a file that isn't UTF-8, and the line that's named for it.
- The wording of messages, and that a refused file's list has no good line in it.
