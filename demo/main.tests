import server/scenarios { CommandResult, run_command }
import ../test/support/messages { square_refusal }

const shapes = `"0,0 4,0 5,2 1,2" "0,0 4,0 4,2 0,2"`
const parallelogram = `"0,0 4,0 5,2 1,2"`
const triangle = `"0,0 4,0 1,2"`

test "--puzzle chooses the puzzle cut, for the list and for the picture" with scenarios {
  scenarios.run(main, autostart: false, () => {
    ordinary = run_command(shapes).stdout.lines().size
    puzzle = run_command("--puzzle {shapes}").stdout.lines().size
    expect ordinary == 9 and puzzle == 2
    expect run_command("--svg {shapes}").stdout.count("<polygon") == 2 * ordinary
    expect run_command("--svg {shapes} --puzzle").stdout.count("<polygon") == 2 * puzzle
  })
}

test "the list gives each piece's number, its two places and its motion" with scenarios {
  stdout = """
    1. [(0, 0), (4, 0), (4, 2), (1, 2)] to [(0, 0), (4, 0), (4, 2), (1, 2)]: shift by (0, 0)
    2. [(4, 0), (5, 2), (4, 2)] to [(0, 0), (1, 2), (0, 2)]: shift by (-4, 0)

    """
  scenarios.run(main, autostart: false, () => {
    expect run_command("--puzzle --width 4 {parallelogram}")
      == CommandResult { exit_code: 0, stdout }
  })
}

test "--width gives the pieces of the typed rectangle, wherever it stands" with scenarios {
  scenarios.run(main, autostart: false, () => {
    typed = run_command("--puzzle {shapes}")
    expect typed.exit_code == 0 and typed.stdout.lines().size == 2
    expect run_command("--puzzle --width 4 {parallelogram}") == typed
    expect run_command("{parallelogram} --width 4.0 --puzzle") == typed
    expect run_command("--width 8/2 --puzzle {parallelogram}") == typed
    expect run_command("{parallelogram} --width 4") == run_command(shapes)
    expect run_command("--width 4 {parallelogram} --svg") == run_command("--svg {shapes}")
  })
}

test "--square gives the list and the picture of the typed square" with scenarios {
  (shape, square) = (`"0,0 7,0 7,3 4,3 4,4 0,4"`, `"0,0 5,0 5,5 0,5"`)
  flags = each("--svg", "", "--puzzle")
  scenarios.run(main, autostart: false, () => {
    typed = run_command("{flags} {shape} {square}")
    expect typed.exit_code == 0 and not typed.stdout.is_empty()
    expect run_command("{flags} --square {shape}") == typed
    expect run_command("--square {shape} {flags} --square") == typed
  })
}

test "a refusal, or a width that isn't a number, gives a message and no pieces" with scenarios {
  (arguments, message) = each(
    ("{triangle} --width -2", "the width has to be more than zero, but it's -2"),
    ("--svg --width 0 {triangle}", "the width has to be more than zero, but it's 0"),
    ("{triangle} --width wide", `"wide" isn't a number, such as 4, 7/2 or 0.25`),
    ("{triangle} --width 1/0", `"1/0" isn't a number, such as 4, 7/2 or 0.25`),
    ("{triangle} --width ''", `"" isn't a number, such as 4, 7/2 or 0.25`),
    ("--width wide '0,0 1,1'", "a polygon needs at least three different corners"),
    (
      "{triangle} --width 1000000000",
      "the dissection has more pieces than max_pieces, which is 10000",
    ),
    ("{triangle} {parallelogram}", "the areas are 4 and 8, which differ by 4"),
  )
  scenarios.run(main, autostart: false, () => {
    expect run_command(arguments) == CommandResult { exit_code: 1, stderr: "{message}\n" }
  })
}

test "the refusal of a square says that a slanted one may do" with scenarios {
  (shape, area) = each(
    ("1,0 2,0 2,1 3,1 3,2 2,2 2,3 1,3 1,2 0,2 0,1 1,1", 5),
    ("0,0 3,0 0,2", 3),
    ("0,0 4,0 5,2 1,2", 8),
  )
  message = square_refusal(Rational(area))
  scenarios.run(main, autostart: false, () => {
    expect run_command("--square '{shape}'")
      == CommandResult { exit_code: 1, stderr: "{message}\n" }
  })
}

test "anything but one first shape and one second gives the usage line" with scenarios {
  arguments = each(
    "{triangle} --square --width 2",
    "{triangle} --square --width wide",
    "{triangle} {triangle} --square",
    "{triangle} {triangle} --width 2",
    "{triangle} --width",
    "{triangle} {triangle} --width",
    "{triangle} --width 2 --width 2",
    "{triangle} --width 2 --width",
    "{triangle} --width --width",
    "{triangle} --width --square",
    "{triangle} --width --puzzle",
    "{triangle} --width --svg 2",
    "--width {triangle}",
    "--square",
    triangle,
    "{triangle} {shapes}",
  )
  expect usage.contains("--width W") and usage.contains("--square")
  scenarios.run(main, autostart: false, () => {
    expect run_command(arguments) == CommandResult { exit_code: 2, stderr: "{usage}\n" }
  })
}
