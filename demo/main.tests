import server/scenarios { run_command }

const shapes = `"0,0 4,0 5,2 1,2" "0,0 4,0 4,2 0,2"`

test "--puzzle chooses the puzzle cut, for the list and for the picture" with scenarios {
  scenarios.run(main, autostart: false, () => {
    ordinary = run_command(shapes).stdout.lines().size
    puzzle = run_command("--puzzle {shapes}").stdout.lines().size
    expect ordinary == 9 and puzzle == 2
    expect run_command("--svg {shapes}").stdout.count("<polygon") == 2 * ordinary
    expect run_command("--svg {shapes} --puzzle").stdout.count("<polygon") == 2 * puzzle
  })
}
