import server/scenarios { run_command }

const readme: [u8] = embed "../README.md"

fn with_tool(scene: fn()) { scenarios.run(main, autostart: false, scene) }

test "a seed gives the same game each time" with scenarios {
  with_tool(() => {
    input = "pass\n".repeat(games.last_round)
    run = run_command("--seed 7", input: input)
    expect run.exit_code == 0 and run.stderr == ""
    expect run.stdout.lines().last()?.starts_with("The computer wins") == true
    expect run_command("--seed 7", input: input) == run
  })
}

// The two levels open differently on lot 2.
test "the seed chooses the lot, and the level chooses how the computer plays" with scenarios {
  (arguments, level, opening) = each(
    ("--seed 2", "easy", "south south west west grab"),
    ("--seed 2 --level easy", "easy", "south south west west grab"),
    ("--seed 2 --level hard", "hard", "south west grab west west"),
  )

  with_tool(() => {
    lines = run_command(arguments, input: "pass\n").stdout.lines().map(line => "{line}")
    expect lines[0] == "CARTS BOUND FOR THE RIVER (lot 2, {level})"
    expect lines.has("The computer plays: {opening}")
  })
}

test "a random lot can be played again by the number in its title" with scenarios {
  with_tool(() => {
    run = run_command("", input: "pass\n")
    seed = run.stdout.trim_prefix("CARTS BOUND FOR THE RIVER (lot ").cut(',').0
    expect run_command("--seed {seed}", input: "pass\n") == run
  })
}

test "quitting and the end of the input both leave the game unfinished" with scenarios {
  input = each("quit\npass\n", "")
  with_tool(() => {
    run = run_command("--level hard", input: input)
    expect run.exit_code == 0 and not run.stdout.contains("The computer plays")
    expect run.stdout.ends_with("You clock off, and leave the game unfinished.\n")
  })
}

test "a line is played whether it ends with CR LF or with the input" with scenarios {
  input = each("N GRAB W\r\n", "ngw")
  with_tool(() => {
    output = run_command("--seed 3", input: input).stdout
    expect output.contains("\n  P nests into J. The train is yours.\n")
    expect output.contains("\nYou hold P-J, facing west, worth $3. 2 moves left")
  })
}

test "a line that isn't text is only a bad command" with scenarios {
  with_tool(() => {
    run = run_command("", input: [0xff, 0x1b, '\n'])
    expect run.exit_code == 0 and run.stdout.contains("I don't know that command.")
  })
}

test "a wrong option is refused" with scenarios {
  arguments = each("--level impossible", "--seed x")
  with_tool(() => { expect run_command(arguments).exit_code == 2 })
}

test "the README's first turn runs as it's shown" with scenarios {
  with_tool(() => {
    lines = run_command("--seed 3", input: "n grab w\n").stdout.lines().map(line => "{line}")
    top = lines.find_where(line => line.starts_with("Round 1 ")) else panic("the lot is shown")
    prompt = lines.find_where(line => line.ends_with("help):")) else panic("you're asked to move")

    // A terminal echoes what's typed. The last line only says that the input has ended.
    screen =
      lines[top..=prompt].join("\n") + "\nn grab w\n" + lines[prompt + 1..lines.size - 1].join("\n")
    expect readme.contains("```\n{screen}\n```")
  })
}
