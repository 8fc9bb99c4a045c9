// These tests run the real main on a simulated machine.
import server/scenarios { run_command }

test "the hotel opens with its own things in place" with scenarios {
  scenarios.run(main, autostart: false, () => {
    expect run_command("").stdout.contains("  lobby   dusty desk bell, wet fern\n")
  })
}
