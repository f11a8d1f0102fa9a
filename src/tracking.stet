// Tracking frames, and the rules for adding a player or the ball to one.
import ./attack { Attack, Direction }
import ./ball { Ball }
import ./players { Player, Team }
import ./problems { Problem }

pub type FrameNumber = Int where it >= 0

pub const full_team = 11

pub type BallName = Text where not it.is_blank(), "can't be blank"

// What the input's team column calls the two teams and the ball.
pub data Labels { home: Text = "home", away: Text = "away", ball: BallName = "ball" }

pub type Frame {
  pub readonly number: FrameNumber,
  pub readonly players: List<Player> = [],
  pub readonly ball: Ball? = none,
  pub readonly attacking: Team? = none,
  pub readonly home_direction: Direction? = none,
}

// Lines may come in any order, so a frame can gain players until the input ends.
pub type Tracking {
  frames: Map<FrameNumber, Frame> = Map(),
  // The line on which each id first appears in each frame, even if that line was rejected.
  first_lines: Map<FrameNumber, Map<Text, Size>> = Map(),
  // The same for each frame's ball row.
  ball_lines: Map<FrameNumber, Size> = Map(),
}
  claim every number, frame in @frames { frame.number == number }

pub fn Labels.is_ball(self, name: Str) -> Bool { name.equals_no_case_ascii(@ball) }

pub fn Labels.team_of(self, id: Str, name: Str) -> Team {
  claim if name.is_empty() { fails }

  if name.is_empty() { fail Problem.no_team(id) }
  @find(name)
}

pub fn Labels.find(self, name: Str) -> Team {
  claim succeeds == (name.equals_no_case_ascii(@home) or name.equals_no_case_ascii(@away))

  if name.equals_no_case_ascii(@home) { return :home }
  if name.equals_no_case_ascii(@away) { return :away }
  fail Problem.unknown_team(name, @home, @away)
}

// What the frame's lines say of the attack, with the rest taken from `fallback`.
pub fn Frame.attack(self, fallback: Attack) -> Attack {
  claim result.team == (@attacking else fallback.team)
  claim result.home_direction == (@home_direction else fallback.home_direction)

  Attack {
    team: @attacking else fallback.team,
    home_direction: @home_direction else fallback.home_direction,
  }
}

pub fn Frame.is_short(self) -> Bool {
  home = @players.count(player => player.team == :home)
  away = @players.count(player => player.team == :away)
  home < full_team or away < full_team
}

pub fn Tracking.new() -> Tracking { Tracking {} }

pub spec fn Tracking.has_id(self, number: FrameNumber, id: Str) -> Bool {
  @first_lines.get(number) is some(lines) and lines.has(id)
}

pub spec fn Tracking.has_ball_line(self, number: FrameNumber) -> Bool { @ball_lines.has(number) }

pub spec fn Tracking.has_frame(self, number: FrameNumber) -> Bool { @frames.has(number) }

pub spec fn Tracking.ball(self, number: FrameNumber) -> Ball? {
  if @frames.get(number) is some(frame) { frame.ball } else { none }
}

pub spec fn Tracking.lineup(self, number: FrameNumber) -> [Player] {
  if @frames.get(number) is some(frame) { frame.players } else { [] }
}

pub spec fn Tracking.attacking(self, number: FrameNumber) -> Team? {
  if @frames.get(number) is some(frame) { frame.attacking } else { none }
}

pub spec fn Tracking.home_direction(self, number: FrameNumber) -> Direction? {
  if @frames.get(number) is some(frame) { frame.home_direction } else { none }
}

pub fn Tracking.add_id(edit self, number: FrameNumber, id: Str, line: Size) {
  claim fails == (id.is_empty() or (old self).has_id(number, id))

  // No id is forgotten, and none appears from nowhere.
  claim every other_number: FrameNumber, other_id: Text {
    @has_id(other_number, other_id)
      == ((old self).has_id(other_number, other_id)
        or (other_number == number and other_id == id and succeeds))
  }

  claim identical(@frames, old @frames) and identical(@ball_lines, old @ball_lines)

  if id.is_empty() { fail Problem.no_id }
  edit lines = @first_lines.get_or_insert(number, Map())
  if lines.get(id) is some(first_line) { fail Problem.repeated_id(id, number, first_line) }
  lines[id] = line
}

pub fn Tracking.add_player(edit self, number: FrameNumber, player: Player) {
  // The player goes at the end of their own frame, and nothing else changes.
  claim every other: FrameNumber {
    before = (old self).lineup(other)
    identical(@lineup(other), if other == number { before + [player] } else { before })
  }

  claim every other: FrameNumber {
    @attacking(other) == (old self).attacking(other)
      and @home_direction(other) == (old self).home_direction(other)
      and identical(@ball(other), (old self).ball(other))
      and @has_frame(other) == (other == number or (old self).has_frame(other))
  }

  claim identical(@first_lines, old @first_lines) and identical(@ball_lines, old @ball_lines)

  @frames.get_or_insert(number, Frame { number }).players.push(player)
}

pub fn Tracking.add_ball_line(edit self, number: FrameNumber, line: Size) {
  claim fails == (old self).has_ball_line(number)
  claim every other: FrameNumber {
    @has_ball_line(other) == (other == number or (old self).has_ball_line(other))
  }

  claim identical(@frames, old @frames) and identical(@first_lines, old @first_lines)

  if @ball_lines.get(number) is some(first_line) { fail Problem.second_ball(number, first_line) }
  @ball_lines[number] = line
}

// Even a ball that the cameras lost makes a frame.
pub fn Tracking.set_ball(edit self, number: FrameNumber, ball: Ball?) {
  claim every other: FrameNumber {
    identical(@ball(other), if other == number { ball } else { (old self).ball(other) })
  }

  claim every other: FrameNumber {
    @attacking(other) == (old self).attacking(other)
      and @home_direction(other) == (old self).home_direction(other)
      and identical(@lineup(other), (old self).lineup(other))
      and @has_frame(other) == (other == number or (old self).has_frame(other))
  }

  claim identical(@first_lines, old @first_lines) and identical(@ball_lines, old @ball_lines)

  @frames.get_or_insert(number, Frame { number }).ball = ball
}

// Whether both are given, and aren't the same.
pub spec fn differ<T: Exact + Equal>(first: T?, second: T?) -> Bool {
  first is some(one) and second is some(other) and one != other
}

// Any of a frame's lines may say who attacks and which way home plays, but they can't disagree.
pub fn Tracking.set_attack(
  edit self,
  number: FrameNumber,
  attacking: Team?,
  home_direction: Direction?,
) {
  claim identical(@first_lines, old @first_lines) and identical(@ball_lines, old @ball_lines)
  claim every other: FrameNumber {
    identical(@lineup(other), (old self).lineup(other))
      and identical(@ball(other), (old self).ball(other))
      and @has_frame(other) == (old self).has_frame(other)
  }

  spec was_attacking = (old self).attacking(number)
  spec was_direction = (old self).home_direction(number)
  claim fails == (differ(was_attacking, attacking) or differ(was_direction, home_direction))

  claim every other: FrameNumber {
    if succeeds and other == number {
      @attacking(other) == (attacking else was_attacking)
        and @home_direction(other) == (home_direction else was_direction)
    } else {
      @attacking(other) == (old self).attacking(other)
        and @home_direction(other) == (old self).home_direction(other)
    }
  }

  edit frame = @frames.get(number) else panic("a line's player or ball is added first")
  if disagree(frame.attacking, attacking) { fail Problem.contradiction("attacking", number) }
  if disagree(frame.home_direction, home_direction) {
    fail Problem.contradiction("home_direction", number)
  }

  frame.attacking = frame.attacking else attacking
  frame.home_direction = frame.home_direction else home_direction
}

fn disagree<T: Equal>(first: T?, second: T?) -> Bool {
  first is not none and second is not none and first != second
}

pub fn Tracking.into_frames(take self) -> List<Frame> {
  // Each frame comes out once, in order and as it was.
  claim every later in 0..result.size {
    every earlier in 0..later { result[earlier].number < result[later].number }
  }

  claim every frame in result {
    identical(frame.players, @lineup(frame.number))
      and identical(frame.ball, @ball(frame.number))
      and @has_frame(frame.number)
      and frame.attacking == @attacking(frame.number)
      and frame.home_direction == @home_direction(frame.number)
  }

  claim every number: FrameNumber {
    not @has_frame(number) or any frame in result { frame.number == number }
  }

  var frames = List<Frame>()
  for _, frame in take @frames { frames.push(frame) }
  frames.sort_by(frame => frame.number)
  frames
}
