// These tests run the real main on a simulated machine.
import server/scenarios { becomes_true, run_command, start_command }

fn with_game(scene: fn()) { scenarios.run(main, autostart: false, scene) }

test "each line is answered before the next is read, until the player quits" with scenarios {
  with_game(() => {
    game = start_command("--seed 1")
    expect becomes_true(1s, () => game.stdout().contains("  lobby   dusty desk bell, wet fern\n"))
    game.type_text("ring\n")
    expect becomes_true(1s, () => game.stdout().contains("Hoist carries any unattended bag"))
    game.type_text("quit\nring\n")
    expect game.wait_for_exit(1s) == 0
    expect not game.stdout().contains("Buffle")
  })
}

test "a line that makes no sense is answered safely, and play goes on" with scenarios {
  with_game(() => {
    played = run_command("", input: concat(["\u{1b}[2J", [u8(0xff)], "\n\nring"]))
    expect played.exit_code == 0 and played.stderr == ""
    expect played.stdout.contains("Nobody here knows how to") and played.stdout.contains("Ding.")
    expect not played.stdout.contains("\u{1b}")
  })
}

test "a seed has to be a number" with scenarios {
  with_game(() => { expect run_command("--seed soon").exit_code == 2 })
}
