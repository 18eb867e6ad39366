import server/scenarios { connect_to, run_command, start_command, wait, write }

test "each device answers at its own port, and the presenter's commands reach it" with scenarios {
  scenarios.run(main, autostart: false, () => {
    rehearsal = start_command("--players 1")
    rehearsal.type_text("pause\nskip 90s\nslip 1 5\n")
    wait(1s)
    connect_to("sound", 7000)
    connect_to("player", 7001)
    expect write("sound", "where 1\n", 1s)[0].contains("sound 1 90000 paused 1\n")
    expect write("player", "where 2\n", 1s)[0].contains("player 2 5 paused dark\n")
    rehearsal.close_input()
    expect rehearsal.wait_for_exit(1s) == 0
  })
}

test "look describes the dome, and a wrong command gets the list" with scenarios {
  scenarios.run(main, autostart: false, () => {
    result = run_command("--players 1", input: "pause\nskip 1s\nlook\ncrash 2\n")
    expect result.stdout == """
      player 1: dark, frames ahead: -30
      blackouts: 0, most frames off when shown: 0, orders to the soundtrack: 0
      try one of: {commands}

      """
  })
}
