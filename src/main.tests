// The command line itself. The tests of what the commands do are in command_tests/, by subject.
import server/scenarios { run_command }

const example_tables: [u8] = embed "../example/tables.txt"
const example_trade: [u8] = embed "../example/trade.csv"

// Runs the real main, and the real Python reader, on a simulated machine that has the example.
pub fn with_tool(scene: fn()) {
  scenarios.run(
    main,
    autostart: false,
    files: [("tables", example_tables), ("trade", example_trade)],
    scene,
  )
}

test "wrong options give no result" with scenarios {
  command = each("series tables", "families tables --from 21", "links tables --csv")
  with_tool(() => {
    ran = run_command(command)
    expect ran.exit_code == 2 and ran.stdout == "" and ran.stderr.starts_with("code-families")
  })
}

test "the help offers to repeat every option that takes a NAME, but --value" with scenarios {
  with_tool(() => {
    lines = run_command("series --help").stdout.lines().filter(line => line.contains("repeated"))
    expect lines.filter_map(line => line.words().first()) == ["--where", "--without", "--by"]
  })
}
