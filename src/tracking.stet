// Tracking frames, and the rules for adding a player to one.
import ./attack { Attack, Direction }
import ./players { Player, Team }
import ./problems { Problem }

pub type FrameNumber = Int where it >= 0

// What the input calls the two teams.
pub data TeamNames { home: Text = "home", away: Text = "away" }

// A player, and the line of the input that they came from.
type Entry { player: Player, line: Size }

pub type Frame {
  pub readonly number: FrameNumber,
  by_id: Map<Text, Entry> = Map(),
  attacking: Team? = none,
  home_direction: Direction? = none,
}

// Lines may come in any order, so a frame can gain players until the input ends.
pub type Tracking { frames: Map<FrameNumber, Frame> = Map() }

pub fn TeamNames.team_of(self, id: Str, name: Str) -> Team {
  claim if name.is_empty() { fails }

  if name.is_empty() { fail Problem.no_team(id) }
  @find(name)
}

pub fn TeamNames.find(self, name: Str) -> Team {
  claim succeeds == (name.equals_no_case_ascii(@home) or name.equals_no_case_ascii(@away))

  if name.equals_no_case_ascii(@home) { return :home }
  if name.equals_no_case_ascii(@away) { return :away }
  fail Problem.unknown_team(name, @home, @away)
}

pub fn Frame.players(self) -> List<Player> { @by_id.map((_, entry) => entry.player) }

// What the frame's lines say of the attack, with the rest taken from `fallback`.
pub fn Frame.attack(self, fallback: Attack) -> Attack {
  Attack {
    team: @attacking else fallback.team,
    home_direction: @home_direction else fallback.home_direction,
  }
}

pub fn Tracking.new() -> Tracking { Tracking {} }

pub spec fn Tracking.has(self, number: FrameNumber, id: Str) -> Bool {
  @frames.get(number) is some(frame) and frame.by_id.has(id)
}

pub fn Tracking.add(edit self, number: FrameNumber, id: Str, player: Player, line: Size) {
  claim fails == (id.is_empty() or (old self).has(number, id))
  claim if succeeds { @has(number, id) }

  // No player is forgotten, and none appears from nowhere.
  claim every other_number: FrameNumber, other_id: Text {
    (other_number == number and other_id == id and succeeds)
      or @has(other_number, other_id) == (old self).has(other_number, other_id)
  }

  if id.is_empty() { fail Problem.no_id }
  edit frame = @frames.get_or_insert(number, Frame { number })
  if frame.by_id.get(id) is some(first) { fail Problem.repeated_id(id, number, first.line) }
  frame.by_id[id] = Entry { player, line }
}

// Any of a frame's lines may say who attacks and which way home plays, but they can't disagree.
pub fn Tracking.set_attack(
  edit self,
  number: FrameNumber,
  attacking: Team?,
  home_direction: Direction?,
) {
  claim every other_number: FrameNumber, id: Text {
    @has(other_number, id) == (old self).has(other_number, id)
  }

  edit frame = @frames.get(number) else panic("a line's player is added first")
  if disagree(frame.attacking, attacking) { fail Problem.contradiction("attacking", number) }
  if disagree(frame.home_direction, home_direction) {
    fail Problem.contradiction("home_direction", number)
  }

  frame.attacking = frame.attacking else attacking
  frame.home_direction = frame.home_direction else home_direction
}

fn disagree<T: Equal>(first: T?, second: T?) -> Bool {
  first is not none and second is not none and first != second
}

pub fn Tracking.into_frames(take self) -> List<Frame> {
  var frames = List<Frame>()
  for _, frame in take @frames { frames.push(frame) }
  frames.sort_by(frame => frame.number)
  frames
}
