// The warning that players are missing from the chosen frames.
import ./options { Options }
import ./tracking { Frame, full_team }

// Whether a frame is chosen, and either team has fewer than 11 players in it.
pub spec fn needs_warning(frame: Frame, options: Options) -> Bool {
  options.chooses(frame.number)
    and (frame.players.count(player => player.team == :home) < 11
      or frame.players.count(player => player.team == :away) < 11)
}

pub fn warning(frames: [Frame], options: Options) -> Text? {
  claim (result is not none) == frames.any(frame => needs_warning(frame, options))

  short = frames.filter_map(frame => {
    if options.chooses(frame.number) and frame.is_short() { frame.number } else { none }
  })

  first = try short.min()
  noun = if short.size == 1 { "frame" } else { "frames" }
  "warning: a team has fewer than {full_team} players in {short.size} {noun},"
    + " starting with frame {first}"
}
