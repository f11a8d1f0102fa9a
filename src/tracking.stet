// Tracking frames, and the rules for adding a player to one.
import ./players { Player, Team }
import ./problems { Problem }

pub type FrameNumber = Int where it >= 0

// What the input calls the two teams.
pub data TeamNames { home: Text = "home", away: Text = "away" }

// A player, and the line of the input that they came from.
type Entry { player: Player, line: Size }

pub type Frame { pub readonly number: FrameNumber, by_id: Map<Text, Entry> = Map() }

// Lines may come in any order, so a frame can gain players until the input ends.
pub type Tracking { frames: Map<FrameNumber, Frame> = Map() }

pub fn TeamNames.team_of(self, id: Str, name: Str) -> Team {
  claim if name.is_empty() { fails }

  if name.is_empty() { fail Problem.no_team(id) }
  @find(name)
}

pub fn TeamNames.find(self, name: Str) -> Team {
  claim succeeds == (name.equals_no_case_ascii(@home) or name.equals_no_case_ascii(@away))

  if name.equals_no_case_ascii(@home) { return :home }
  if name.equals_no_case_ascii(@away) { return :away }
  fail Problem.unknown_team(name, @home, @away)
}

pub fn Frame.players(self) -> List<Player> { @by_id.map((_, entry) => entry.player) }

pub fn Tracking.new() -> Tracking { Tracking {} }

pub spec fn Tracking.has(self, number: FrameNumber, id: Str) -> Bool {
  @frames.get(number) is some(frame) and frame.by_id.has(id)
}

pub fn Tracking.add(edit self, number: FrameNumber, id: Str, player: Player, line: Size) {
  claim fails == (id.is_empty() or (old self).has(number, id))
  claim if succeeds { @has(number, id) }

  // No player is forgotten, and none appears from nowhere.
  claim every other_number: FrameNumber, other_id: Text {
    (other_number == number and other_id == id and succeeds)
      or @has(other_number, other_id) == (old self).has(other_number, other_id)
  }

  if id.is_empty() { fail Problem.no_id }
  edit frame = @frames.get_or_insert(number, Frame { number })
  if frame.by_id.get(id) is some(first) { fail Problem.repeated_id(id, number, first.line) }
  frame.by_id[id] = Entry { player, line }
}

pub fn Tracking.into_frames(take self) -> List<Frame> {
  var frames = List<Frame>()
  for _, frame in take @frames { frames.push(frame) }
  frames.sort_by(frame => frame.number)
  frames
}
