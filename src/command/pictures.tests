// The pictures that are saved.
import server/scenarios { run_command, write_file }
import ./helpers {
  end_colors, overall_cells, picture_of, picture_path, pixels_of, strip, with_tool,
}

test "it writes a picture of each frame, turned and colored as it's told" with scenarios {
  (flags, left, right) = each(
    ("", "f08028", "1858c0"),
    ("--attacking away", "1858c0", "f08028"),
    ("--home-direction left", "1858c0", "f08028"),
    ("--home-color #ffcc00 --away-color #008040", "ffcc00", "008040"),
  )

  with_tool(() => {
    expect overall_cells("{strip} {flags}") == "6 3 1"
    expect end_colors(1) == (left, right)
    expect end_colors(2) == (left, right)
  })
}

test "a picture shows its own frame's players and their arrows" with scenarios {
  with_tool(() => {
    // A meter is 10 pixels, and the center spot is at (500, 250).
    expect run_command("duel.csv out --length 90 --width 40 --size 1000").exit_code == 0

    // Each player's white ring is 7 pixels from their center.
    first = pixels_of(1, 1000, 500)
    expect [300, 307, 700, 707].map(column => first.color_at(column, 250))
      == ["f08028", "ffffff", "1858c0", "ffffff"]

    // Home's player has left 300 for 600, and has an arrow from there to 650.
    second = pixels_of(2, 1000, 500)
    expect [307, 640, 660, 907].map(column => second.color_at(column, 250))
      == ["f08028", "ffffff", "f08028", "ffffff"]
  })
}

test "a picture replaces the file of its name, and other files stay" with scenarios {
  with_tool(() => {
    write_file(picture_path(1), "stale")
    write_file(picture_path(3), "earlier")
    expect overall_cells(strip) == "6 3 1"
    expect end_colors(1) == ("f08028", "1858c0")
    expect picture_of(3) == "earlier".bytes
  })
}

test "a picture that can't be written ends the run" with scenarios {
  with_tool(() => {
    write_file("{picture_path(2)}/in-the-way", "")
    result = run_command(strip)
    expect result.exit_code == 2 and result.stderr.contains("frame-000002.ppm")
    expect not result.stdout.contains("all") and not result.stderr.contains("warning")
  })
}
