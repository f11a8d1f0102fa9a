# Pitch Control Surface

This command shows a football analyst which team would win a loose ball at each point of the pitch. You give it tracking data, which says where each player is and how they're moving at a series of moments, called frames. For each frame, it prints the share of the pitch that each team controls, and it saves a picture of who controls what.

## A first run
The tracking data is a CSV file, with a row for each player in each frame. These are the first lines of examples/counterattack.csv:

```
frame,id,team,x,y,vx,vy
0,1,home,-44,0,1,0
0,2,home,-12,-24,4,1
0,5,home,-20,-8,3,0
```

The first row says that in frame 0, the home team's player 1 is 44 meters to the left of the center spot, and is moving to the right at 1 meter a second.

From the project's folder, build the command, and then give it that file and a folder for the pictures:

    stet build
    tmp/main examples/counterattack.csv out/pictures

It prints this table:

```
  frame     home     away  contested  home_cells  away_cells  contested_cells
      0    56.4%    36.5%       7.1%        4024        2608              508
     25    62.2%    29.0%       8.8%        4440        2070              630
     50    64.6%    28.3%       7.1%        4612        2020              508
    all    61.0%    31.3%       7.7%       13076        6698             1646
```

The pitch is divided into a grid of cells. Each row gives the shares of the cells that home controls, that away controls and that are contested, and then the same as counts. The `all` row adds the frames up.

The pictures are PPM files that are named by frame, as in out/pictures/frame-000025.ppm. Home is orange and away is blue, and they blend to gray where the chances are even. A player's arrow ends where they'd be in a second. The attacking team plays left to right, and the arrow above the pitch has its color. If the file tracks the ball, it's a small white disc with a black rim, on top of the players.

Before you rely on a result, read [Limits](#limits). The last section says [what's proved and what's only tested](#whats-proved-and-whats-tested), and NOTES.md has the finer rules.

## The tracking file
The file is UTF-8 text, and you can give `-` in its place to read standard input. Its first line names the columns. Both the columns and the rows may come in any order, and the frames come out in order of their numbers.

| Column | Holds |
|-|-|
| `frame` | a whole number, 0 or more |
| `id` | any text that's unique within the frame |
| `team` | `home` or `away`, or the names that you give to `--home` and `--away`, or else `ball` |
| `x`, `y` | meters **from the center spot**, with x to the right along the pitch, and y up |
| `vx`, `vy` | meters a second |
| `attacking` (optional) | the attacking team, named as in `team` |
| `home_direction` (optional) | `left` or `right`, the way that home plays |

### The ball
A frame may have one row for the ball. A row is the ball's if its `team` is `ball`, or the name that you give to `--ball` instead, which can't be blank or a team's. Without `--offside`, the ball is only drawn.

The ball isn't a player, so its `id`, `vx` and `vy` are ignored and may be blank, and it may be far off the pitch. Its `x` and `y` are numbers within a million of 0. If the cameras lost it, both are blank, and the frame has no ball, since it never carries over from another frame. Its row may give `attacking` and `home_direction`, but `attacking` can't name the ball.

### Who attacks, and which way
A frame that doesn't give `attacking` takes it from the nearest lower-numbered frame that does, in whatever order the rows come. So does `home_direction`, separately. Nothing carries backwards: until the first frame that gives a column, `--attacking` (home by default) or `--home-direction` (right by default) serves.

In the name `home_direction`, the underscore may be one space, hyphen or dot, or be left out, as in `homeDirection`. Two spellings in one header are the same column given twice, which refuses the file. No other name is guessed at.

### Bad lines
If any line is bad, the command lists the bad lines by number and writes nothing. A line is bad if a cell doesn't hold what its column needs, and in each of these cases:

- Its player has no team, or has an id that the frame already has.
- Its player is beyond the *run-off*, the strip around the pitch, wherever their velocity leads. `--run-off METERS` is from 0 to 1,000,000, and 10 by default, so by default x may be from -62.5 to 62.5, and y from -44 to 44. That catches most data that's measured from a corner, or in centimeters.
- Its player's speed, from `vx` and `vy` together, is above `--speed-limit SPEED`. Exactly at the limit is accepted. The limit is from 0 to 1,000,000 meters a second, and 20 by default. It's separate from `--top-speed`, and never changes a probability. It catches most velocities in centimeters a second.
- It's a ball's row with just one of `x` and `y` blank, or it's a frame's second ball row, even if either row is blank or bad.
- It has a *stray quote*, which means that one of its cells has both a line break and a row's worth of commas. That's 7 or more, if the header has 8 columns as it's read. Two ditto marks in a column of notes make such a cell of the rows between them. The header is checked too, and any other cell may span lines, even in the header.

If the file isn't UTF-8, the command names only the first line with such a byte, and no other fault.

## The model
A player keeps their velocity for the reaction time, and then runs straight to the point at top speed. A team's time is that of its quickest player, or with `--offside`, its quickest onside player. A team that arrives `lead` seconds sooner wins the ball with the probability `1 / (1 + exp(-sharpness * lead))`. It controls a cell if its probability at the center is above the threshold, and a cell that neither team controls is contested. Each of these settings has an option:

    tmp/main examples/counterattack.csv out/pictures --reaction-time 0.5 --top-speed 7 --sharpness 2 --threshold 0.7

By default, the reaction time is 0.7 seconds, the top speed is 5 meters a second, the sharpness is 4 and the threshold is 0.6. `--help` lists the options for the pitch (105 by 68 meters), the grid (105 by 68 cells), the colors and the picture's size.

## Offside
A striker who can't be passed to shouldn't win space. `--offside` leaves offside players out, so the probabilities, colors and counts are just as if they weren't there. Their rows are still checked, and may still give the attack.

    tmp/main examples/offside.csv out/offside --offside

```
  frame     home     away  contested  home_cells  away_cells  contested_cells  offside
      0    56.4%    36.5%       7.1%        4024        2608              508        0
     25    61.6%    30.0%       8.4%        4399        2145              596        1
     50    65.5%    27.4%       7.1%        4679        1956              505        -
    all    61.2%    31.3%       7.5%       13102        6709             1609        1
```

Home's 9 is offside in frame 25, and the cameras lose the ball in frame 50. The last column has the number of offside players, or `-` if the frame wasn't judged. The `all` row has the sum, or `-` if no frame was.

A frame is *judged* if its ball is on the pitch, lines included, and it has at least two defenders. In any other frame nobody is offside. The attackers and their direction are those of the frame's picture, and the other team defends. Positions are measured along the pitch, towards the goal that's attacked, and velocities don't matter.

- A player beyond that goal line counts as level with it.
- The offside line is the furthest forward of the halfway line, the ball and the second-last defender. Two defenders who are level count as two.
- An attacker strictly beyond the line is offside. Level is onside.
- But an attacker who really stands 2 meters or less from the ball, in a straight line, is on the ball, and is never offside.

A judged frame's picture shows the line in yellow dashes, from touchline to touchline. An offside player keeps their disc and arrow, and is marked with a black cross.

## Choosing frames
A whole match makes too many pictures to keep, so you can choose just some of its frames. `--frames` takes one or more items, separated by commas, as in `--frames 1200,1810-2060,134000-`.

| Item | Chooses |
|-|-|
| `N` | the frame with that number in the `frame` column |
| `A-B` | every frame from A to B, both included. The file needn't have A or B, and may have gaps between them |
| `A-` | every frame from A on |

    tmp/main examples/counterattack.csv out/chosen --frames 0,40-

```
  frame     home     away  contested  home_cells  away_cells  contested_cells
      0    56.4%    36.5%       7.1%        4024        2608              508
     50    64.6%    28.3%       7.1%        4612        2020              508
    all    60.5%    32.4%       7.1%        8636        4628             1016
```

The numbers are whole, 0 or more, and may have leading zeros. Spaces around an item are ignored. Items may overlap and come in any order, and the frames still come out once each, in order of their numbers.

The other frames get no row and no picture, and take no time to model or paint. The `all` row covers just the chosen frames, in its `offside` column too. A picture is still named by its frame's own number, and other files in the folder stay. The whole file is still read, so a bad line in a skipped frame refuses it, and a skipped frame's `attacking` and `home_direction` carry on to later ones. A chosen frame's row and picture are therefore those that a whole run would give it.

An empty list, an empty item, a range that runs backwards, or anything else that isn't one of the three forms, is a bad option, and the command exits with 2. An item that matches no frame of the file is probably a slip, so the command names the first such item as it was typed, prints no table, writes nothing and exits with 1.

## Missing players
A missing player's space goes to others, in a table that looks right. A frame is *short* if either team has fewer than 11 players in it, offside players included. If any chosen frame is short, a run that succeeds ends with one line on standard error, which counts those frames and names the lowest-numbered:

    pitch-control: warning: a team has fewer than 11 players in 1 frame, starting with frame 50

The warning changes no row, picture or exit code.

A frame with no players at all, as at half time, keeps its row and its picture, in which every cell is contested. But it adds nothing to the `all` row, where a frame with any player still counts. If no chosen frame has a player, the `all` row has `-` for each share, and 0 for each count of cells.

## Exit codes
The command exits with 0 if it succeeds. It exits with 1 if it refuses the tracking data, or if an item of `--frames` matches no frame. It exits with 2 for a bad option, or a file that can't be read or written. That includes the table, so a closed pipe, as after `| head`, ends the run with a message.

## Limits
In these cases the run succeeds, but its answer may mislead you:
- The command doesn't guess at origins or units. Wrong positions that fit inside the run-off, such as those from 0 to 1, aren't noticed. Nor are wrong velocities that fit under the speed limit, such as those in meters a frame.
- If the goalkeeper isn't tracked, the offside line falls back by one defender. The warning of short frames is the only sign.
- Without `home_direction`, a change of ends isn't noticed, so half of a match is judged toward the wrong goal.
- An offside player far into the run-off is counted, but may be outside the picture.
- Ditto marks that join a line to the header, and join every later row likewise, can lose players without refusing the file.

In these cases it complains of data that's sound:
- The command can't tell why a player is missing, so it also warns of a sending-off, a small-sided game or half time.
- A real note that spans lines is refused as a stray quote, if it has a row's worth of commas.

A picture of the default size is nearly 3 MB, so a whole match would take about 400 GB without `--frames`.

## What's proved and what's tested
A rule that's proved holds for every input, and `stet prove --thorough` checks that. A rule that's only tested has held for the examples and the generated inputs that `stet test --thorough --scripts` tries.

The proofs start from the options as read, and from the rows that the CSV library gives. They end at the numbers for the table, and at what's handed over to be painted. Reading, printing and painting are only tested, except where a rule below says more.

### Proved
These rules are proved of the probabilities and the table:
- At every grid point, the two teams' probabilities sum to exactly one.
- Every grid point is inside the pitch, within a nanometer of its cell's center, and there are columns times rows of them.
- A team's time at a point is that of its quickest player who isn't left out.
- Each team's count is the number of cells where it's above the threshold. With the contested cells, a frame's counts add up to the number of points.
- The `all` row's counts are the sums over just the chosen frames that have players, and add up to the number of points times the number of those frames.
- The three shares of a row with any cells are never negative, and add up to exactly 100%. That each share matches its count is only tested, and so is the `-` of a row with none.

These are proved of the file:
- One bad row is enough to refuse the file. The command then exits with 1, before any picture or row of the table.
- A row is in the list of bad lines if it has no team or a stray quote, repeats an id in its frame, is a frame's second ball, or has a player beyond the run-off or above the speed limit. The exceptions are a file that isn't UTF-8, a refused header, and broken CSV above the row.
- No picture or row of the table comes from a file with a player more than a nanometer beyond the run-off, and a position within the run-off never makes a row bad.
- No picture or row of the table comes from a file with a player more than a nanometer a second above the speed limit, and a velocity within the limit never makes a row bad. The speed here is what the math library's `hypot` gives, which is only tested.
- If the header is accepted, the CSV is unbroken and every row is good, no line is called bad.
- An accepted file's frames come out once each and in order. Each has exactly the players, the ball, the attacking team and the direction that its own rows give.

These are proved of choosing frames, and of how a run ends:
- An accepted `--frames` list chooses just the frames that its items name, however large the numbers. Without the option, every frame is chosen.
- If an item matches no frame, the command stops before it makes the folder or gives any picture or row. The check picks the first such item, and the exit code is then 1.
- In a run that gets to its end, each chosen frame is painted and counted once, in order, and no other frame is modeled, painted or counted. There are as many saves as chosen frames. That each frame's row is printed, and its picture saved under its own name, is only tested.
- A run that stops at a failure doesn't exit with 0.
- A run that gets to its end exits with 0. It has written one line on standard error if a chosen frame is short, and none otherwise. The line's words, with its count and its frame, are only tested.

These are proved of offside:
- Without `--offside`, nobody is left out, and the probabilities come from the players alone.
- With it, a frame is judged exactly when its ball is on the pitch and it has at least two defenders. The attackers and their direction are those of its picture.
- No defender is ever left out, nor an attacker who's on the ball, or level with or behind the halfway line, the ball or the second-last defender. In a judged frame, every other attacker is.
- Leaving offside players out never gets the attackers to a point sooner, and never changes the defenders' time. That the attackers' probability therefore never rises is only tested.

These are proved of the pictures:
- Each chosen frame is painted from its own players and ball. Its colors and its counts come from the same probabilities, on the pitch and grid that the options give.
- A picture's attacking team and direction are each the last that the file gives at or before its frame, even in a skipped one, or else the options'.
- Every picture's mapping between the pitch and the pixels puts the attack from left to right, with its left wing at the top. That the colors, the players and the ball land where that mapping says is only tested.

### Checked on every call
The team that arrives sooner gets at least an even chance.

### Only tested
- A good file and a good `--frames` list lead to a finished run. The proofs would allow the command to refuse them.
- The options accept the right values and lists. The model's settings, the names of the teams and the ball, the colors and the size take effect.
- The file is read into the right rows. That covers refusing one that isn't UTF-8, which headers are accepted, dropping the spaces around quotes, finding a row's cells, telling which have a stray quote, and counting lines.
- A player's time, the probabilities' values and the blend at each pixel match plain models.
- Limits with decimals are met exactly, as for a player at a run-off's limit of 45.35, at the speed limit, or just 2 meters from the ball.
- The `offside` column and its sum are right.
- The players, their arrows and crosses, the ball, the offside line, the markings and the arrow above the pitch are drawn as described.
- The table and the messages are printed as described, and the list of bad lines has no good line in it.
