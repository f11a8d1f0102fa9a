# Pitch Control Surface

Shows which team would win a loose ball at each point of a football pitch. It reads tracking frames, prints the share of the pitch that each team controls, and writes a PPM picture of each frame.

    stet build
    tmp/main examples/counterattack.csv out/pictures

```
  frame     home     away  contested  home_cells  away_cells  contested_cells
      0    56.4%    36.5%       7.1%        4024        2608              508
     25    62.2%    29.0%       8.8%        4440        2070              630
     50    64.6%    28.3%       7.1%        4612        2020              508
    all    61.0%    31.3%       7.7%       13076        6698             1646
```

The pictures are named by frame, as in frame-000025.ppm. Home is orange and away is blue, and they blend to gray where the chances are even. A player's arrow ends where they'd be in a second. The attacking team plays left to right, and the arrow above the pitch has its color.

## The model
A player keeps their velocity for the reaction time, and then runs straight to the point at top speed. A team's time is that of its quickest player. A team that arrives `lead` seconds sooner wins the ball with the probability `1 / (1 + exp(-sharpness * lead))`. It controls a cell if its probability at the center is above the threshold, and a cell that neither team controls is contested.

    tmp/main examples/counterattack.csv out/pictures --reaction-time 0.5 --top-speed 7 --sharpness 2 --threshold 0.7

The defaults are 0.7 seconds, 5 meters a second, 4 and 0.6. `--help` lists the options for the pitch (105 by 68 meters), the grid (105 by 68 cells), the colors and the picture's size.

## The input
A CSV file, or `-` for standard input, with a row for each player in each frame.

| Column | Holds |
|-|-|
| `frame` | a whole number, 0 or more |
| `id` | any text that's unique within the frame |
| `team` | `home` or `away`, or the names that you give to `--home` and `--away` |
| `x`, `y` | meters **from the center spot**, with x to the right along the pitch, and y up |
| `vx`, `vy` | meters a second |
| `attacking` (optional) | the attacking team, named as in `team`. By default it's `--attacking`, or else home |
| `home_direction` (optional) | `left` or `right`, the way that home plays. By default it's `--home-direction`, or else right |

If any line is bad, the command lists the bad lines by number, writes nothing and exits with 1. It exits with 2 for a bad option, or a file that can't be read or written.

## What's proved and what's tested
Proved:
- At every grid point, the two teams' probabilities sum to exactly one.
- Every grid point is inside the pitch, within a nanometer of its cell's center, and there are columns times rows of them.
- A team's time at a point is that of its quickest player. The formula for a player's time is only tested.
- Each team's count is the number of cells where it's above the threshold. With the contested cells, a frame's counts add up to the number of points.
- The three shares are never negative, and add up to exactly 100%. Printing them is only tested.
- A frame refuses an id that it already has, and a row with a blank team is refused. That such a row is reported with its line, and stops the run, is only tested.

Checked on every call: the team that arrives sooner gets at least an even chance.

Only tested: the probabilities' values, which are compared with a plain model; reading the CSV; the row for all frames; and the pictures, including that the attack goes left to right.
