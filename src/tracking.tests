fn player_at(team: Team, x: F64) -> Player { Player { team, x, y: 0.0, vx: 0.0, vy: 0.0 } }

test "players gather into frames, which come out in order" {
  var tracking = Tracking.new()
  tracking.add_player(10, player_at(:home, 1.0))
  tracking.add_player(9, player_at(:home, 2.0))
  tracking.add_player(10, player_at(:away, 3.0))

  frames = tracking.into_frames()
  expect frames.map(frame => frame.number) == [9, 10]
  expect frames[0].players == [player_at(:home, 2.0)]
  expect frames[1].players == [player_at(:home, 1.0), player_at(:away, 3.0)]
}

test "an id can't appear twice in a frame, but can in another" {
  var tracking = Tracking.new()
  tracking.add_id(1, "9", 2)
  tracking.add_id(2, "9", 3)
  expect tracking.add_id(1, "9", 5) fails :repeated_id("9", 1, 2)
}

test "a player needs an id" {
  var tracking = Tracking.new()
  expect tracking.add_id(1, "", 2) fails :no_id
}

test "a player's team has to be one of the two" {
  names = TeamNames { home: "Leeds", away: "Hull" }
  expect names.team_of("9", "LEEDS") == :home
  expect names.team_of("9", "Hull") == :away
  expect names.team_of("9", "") fails :no_team("9")
  expect names.team_of("9", "home") fails :unknown_team("home", "Leeds", "Hull")
}
