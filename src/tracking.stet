// Tracking frames, and the rules for adding a player or the ball to one.
import ./attack { Attack, Direction }
import ./ball { Ball }
import ./players { Player, Team }
import ./problems { Problem }

pub type FrameNumber = Int where it >= 0

pub const full_team = 11

pub type BallName = Text where not it.is_blank(), "can't be blank"

// What the input's team column calls the two teams and the ball.
pub data Labels { home: Text = "home", away: Text = "away", ball: BallName = "ball" }

pub type Frame {
  pub readonly number: FrameNumber,
  pub readonly players: List<Player> = [],
  pub readonly ball: Ball? = none,
  pub readonly attacking: Team? = none,
  pub readonly home_direction: Direction? = none,
}

// Who a row is about. A frame has at most one row for each.
pub type Subject = ball | player(id: Str)

// A frame whose rows are still being read.
pub type Draft {
  pub readonly frame: Frame,
  // The lines on which the ball and each id first appear, even if those lines were rejected.
  ball_line: Size? = none,
  id_lines: Map<Text, Size> = Map(),
}

// Lines may come in any order, so every frame is a draft until the input ends.
pub type Tracking { drafts: Map<FrameNumber, Draft> = Map() }
  claim every number, draft in @drafts { draft.frame.number == number }

pub fn Labels.is_ball(self, name: Str) -> Bool { name.equals_no_case_ascii(@ball) }

pub fn Labels.team_of(self, id: Str, name: Str) -> Team {
  claim if name.is_empty() { fails }

  if name.is_empty() { fail Problem.no_team(id) }
  @find(name)
}

pub fn Labels.find(self, name: Str) -> Team {
  claim succeeds == (name.equals_no_case_ascii(@home) or name.equals_no_case_ascii(@away))

  if name.equals_no_case_ascii(@home) { return :home }
  if name.equals_no_case_ascii(@away) { return :away }
  fail Problem.unknown_team(name, @home, @away)
}

// What the frame's lines say of the attack, with the rest taken from `fallback`.
pub fn Frame.attack(self, fallback: Attack) -> Attack {
  claim result.team == (@attacking else fallback.team)
  claim result.home_direction == (@home_direction else fallback.home_direction)

  Attack {
    team: @attacking else fallback.team,
    home_direction: @home_direction else fallback.home_direction,
  }
}

pub fn Frame.is_short(self) -> Bool {
  home = @players.count(player => player.team == :home)
  away = @players.count(player => player.team == :away)
  home < full_team or away < full_team
}

fn Draft.new(number: FrameNumber) -> Draft { Draft { frame: Frame { number } } }

pub spec fn Draft.has_seen(self, subject: Subject) -> Bool {
  match subject {
    :ball => @ball_line is not none
    :player(id) => @id_lines.has(id)
  }
}

// Notes that a subject appears on this line, or fails if it has appeared before.
pub fn Draft.note(edit self, subject: Subject, line: Size) {
  claim fails == (old self).has_seen(subject)

  // No subject is forgotten, and none appears from nowhere.
  claim every other: Subject {
    @has_seen(other) == (other == subject or (old self).has_seen(other))
  }

  match subject {
    :ball => {
      if @ball_line is some(first) { fail Problem.second_ball(@frame.number, first) }
      @ball_line = line
    }
    :player(id) => {
      if @id_lines.get(id) is some(first) { fail Problem.repeated_id(id, @frame.number, first) }
      @id_lines[id] = line
    }
  }
}

pub fn Draft.add_player(edit self, player: Player) {
  claim identical(@frame.players, old @frame.players + [player])

  @frame.players.push(player)
}

pub fn Draft.set_ball(edit self, ball: Ball?) {
  claim identical(@frame.ball, ball)

  @frame.ball = ball
}

// Whether both are given, and aren't the same.
pub spec fn differ<T: Exact + Equal>(first: T?, second: T?) -> Bool {
  first is some(one) and second is some(other) and one != other
}

// Any of a frame's lines may say who attacks and which way home plays, but they can't disagree.
pub fn Draft.set_attack(edit self, attacking: Team?, home_direction: Direction?) {
  spec was = old @frame
  claim fails == (differ(was.attacking, attacking) or differ(was.home_direction, home_direction))
  claim if succeeds {
    @frame.attacking == (attacking else was.attacking)
      and @frame.home_direction == (home_direction else was.home_direction)
  } else {
    identical(@frame, was)
  }

  edit frame = @frame
  if disagree(frame.attacking, attacking) { fail Problem.contradiction("attacking", frame.number) }
  if disagree(frame.home_direction, home_direction) {
    fail Problem.contradiction("home_direction", frame.number)
  }

  frame.attacking = frame.attacking else attacking
  frame.home_direction = frame.home_direction else home_direction
}

fn disagree<T: Equal>(first: T?, second: T?) -> Bool {
  first is not none and second is not none and first != second
}

pub fn Tracking.new() -> Tracking { Tracking {} }

// The draft of a frame, which is started if no row has named it yet.
pub fn Tracking.draft(edit self, number: FrameNumber) -> edit Draft {
  @drafts.get_or_insert(number, Draft.new(number))
}

pub spec fn Tracking.has_frame(self, number: FrameNumber) -> Bool { @drafts.has(number) }

pub spec fn Tracking.has_seen(self, number: FrameNumber, subject: Subject) -> Bool {
  @drafts.get(number) is some(draft) and draft.has_seen(subject)
}

// A frame as it stands, which is empty if no row has named it.
pub spec fn Tracking.frame(self, number: FrameNumber) -> Frame {
  if @drafts.get(number) is some(draft) { draft.frame } else { Frame { number } }
}

pub fn Tracking.into_frames(take self) -> List<Frame> {
  // Each frame comes out once, in order and as it was.
  claim every later in 0..result.size {
    every earlier in 0..later { result[earlier].number < result[later].number }
  }

  claim every frame in result {
    @has_frame(frame.number) and identical(frame, @frame(frame.number))
  }

  claim every number: FrameNumber {
    not @has_frame(number) or any frame in result { frame.number == number }
  }

  var frames = List<Frame>()
  for _, draft in take @drafts { frames.push(take draft.frame) }
  frames.sort_by(frame => frame.number)
  frames
}
