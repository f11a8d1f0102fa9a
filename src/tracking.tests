import ./samples { standing }

test "players gather into frames, which come out in order" {
  var tracking = Tracking.new()
  tracking.draft(10).add_player(standing(:home, 1.0, 0.0))
  tracking.draft(9).add_player(standing(:home, 2.0, 0.0))
  tracking.draft(10).add_player(standing(:away, 3.0, 0.0))

  frames = tracking.into_frames()
  expect frames.map(frame => frame.number) == [9, 10]
  expect frames[0].players == [standing(:home, 2.0, 0.0)]
  expect frames[1].players == [standing(:home, 1.0, 0.0), standing(:away, 3.0, 0.0)]
}

test "an id can't appear twice in a frame, but can in another" {
  var tracking = Tracking.new()
  tracking.draft(1).note(:player("9"), 2)
  tracking.draft(2).note(:player("9"), 3)
  expect tracking.draft(1).note(:player("9"), 5) fails :repeated_id("9", 1, 2)
}

test "a player's team has to be one of the two" {
  labels = Labels { home: "Leeds", away: "Hull" }
  expect labels.team_of("9", "LEEDS") == :home
  expect labels.team_of("9", "Hull") == :away
  expect labels.team_of("9", "") fails :no_team("9")
  expect labels.team_of("9", "home") fails :unknown_team("home", "Leeds", "Hull")
}
