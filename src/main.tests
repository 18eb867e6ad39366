// The command lines that end by themselves: those that are refused, and `--check`. The tests that
// run a show are in shows/.
import sim
import server/scenarios { read_file, run_command, write_file }
import ./rehearsal/stage { Stage }
import ./shows/show { players }
import ./shows/theater { lit, meddle, new_dome }

pub const devices = "--soundtrack 127.0.0.1:7000 --player 127.0.0.1:7001 --player 127.0.0.1:7002 --player 127.0.0.1:7003"
const arguments = devices + " --fps 30"

with scenarios, Stage = new_dome()

fn serve_dome() {
  stage.serve(stage.listen(7000, players) catch e { panic("{e}") })
}

// Installs the keeper beside a pretend dome, and doesn't start it. To run a show, use `with_show`.
pub fn with_dome(scene: fn()) {
  sim.set_max_delay(1ms)
  scenarios.run(main, autostart: false, beside: serve_dome, scene)
}

table BadOptions | added: Str                                 | complaint: Str {
  no_player      | "--fps 30"                                 | "--player"
  no_rate        | "--player a:2"                             | "--fps"
  zero_rate      | "--player a:2 --fps 0"                     | "must be from 1 to 1000"
  no_frames      | "--player a:2 --fps 30 --allowed-frames 0" | "--allowed-frames"
  limits         | "--player a:2 --fps 30 --allowed-frames 7" | "is above --jump-frames"
  same_player    | "--player a:2 --player A:2 --fps 30"       | `"a:2" is given twice`
  soundtrack     | "--player a:1 --fps 30"                    | `"a:1" is given twice`
}

test "a wrong command line is refused" {
  with_dome(() => {
    options = each(BadOptions.all)
    result = run_command("--soundtrack a:1 {options.added}")
    expect result.exit_code == 2 and result.stderr.contains(options.complaint)
  })
}

test "a refused command line prints nothing but its complaint" {
  with_dome(() => {
    (added, complaint) = each(
      ("--player 127.0.0.1:7001", "--fps"),
      ("--fps 30", "--player"),
      ("--player 127.0.0.1:7001 --fps 60 --allowed-frames 7", "--jump-frames"),
      ("--player 127.0.0.1:7000 --fps 60", "twice"),
      ("--player localhost:7001 --player LocalHost:7001 --fps 30", "twice"),
    )
    result = run_command("--soundtrack 127.0.0.1:7000 {added}")
    expect result.exit_code == 2 and result.stdout == "" and result.stderr.contains(complaint)
  })
}

test "a wrong --delay is refused before connecting, and by --check" {
  with_dome(() => {
    meddle(1, "show")
    write_file("show.txt", "main 2:05.5 1000 45999\n")
    value = each("2=201", "4=100", "0=100", "2=100 --delay 1=40 --delay 2=100", "100", "2=-40", "")
    result = run_command("{arguments} --delay {value} {each("", "--clips show.txt --check")}")
    expect result.exit_code == 2 and result.stdout == "" and result.stderr.contains("--delay")
    expect lit()[0] and read_file("drift.csv") is none
  })
}

test "a running order that's missing is refused, and so is --check without one" {
  with_dome(() => {
    (added, complaint) = each(
      ("--clips show.txt", "show.txt"),
      ("--clips tonight.txt", "tonight.txt"),
      ("--check", "--clips"),
    )
    result = run_command("{arguments} {added}")
    expect result.exit_code == 2 and result.stdout == "" and result.stderr.contains(complaint)
  })
}

test "a running order that's wrong is refused before connecting, naming the file" {
  (rate, file, complaint) = each(
    (
      "29.97",
      "# The logo ends a little after 0:30.030\nlogo 0:00 0 899\nflash 0:30.030 0 0\n",
      "line 3",
    ),
    ("30", "trailer 1:30 0 899\nmain 2:05 1000 999\ncredits 1:00 0 9\n", "line 2"),
    ("30", "trailer 1:30 0 899\n\n\nmain 2:60 1000 45999\n", "line 4"),
    ("60", "logo 0:00 0 59\nmain 0:10 100 699\nlogo 5:00 0 59\n", "line 3"),
    ("30", "logo 0:00 0 59\nmain 0:10 100 699 # the film\n", "line 2"),
    ("30", "# Nothing tonight\n\n", "no clips"),
  )
  with_dome(() => {
    meddle(1, "show")
    write_file("show.txt", file)
    result = run_command("{devices} --fps {rate} --clips show.txt {each("", "--check")}")
    expect result.exit_code == 2 and result.stdout == ""
    expect result.stderr.contains("show.txt") and result.stderr.contains(complaint)
    expect lit()[0] and read_file("drift.csv") is none
  })
}

test "--check lists the clips, with no connection and no log" {
  (rate, file, listing) = each(
    (
      "30",
      "# Evening show\r\n\r\ntrailer 1:30 0 899\r\nmain\t2:05.5   1000\t45999\r\ncredits-2 27:05.50 900 999",
      """
        trailer: 1:30.000 to 2:00.000, frames 0 to 899
        main: 2:05.500 to 27:05.500, frames 1000 to 45999
        credits-2: 27:05.500 to 27:08.834, frames 900 to 999

        """,
    ),
    (
      "29.97",
      "logo 0:00 0 899\nflash 0:30.031 0 0\nfilm 59:59.9 500 108391\n",
      """
        logo: 0:00.000 to 0:30.031, frames 0 to 899
        flash: 0:30.031 to 0:30.065, frames 0 to 0
        film: 59:59.900 to 119:59.900, frames 500 to 108391

        """,
    ),
  )
  with_dome(() => {
    meddle(1, "show")  // A keeper that connected would black it out.
    write_file("show.txt", file)
    result = run_command("{devices} --fps {rate} --clips show.txt --check")
    expect result.exit_code == 0 and result.stdout == listing and result.stderr == ""
    expect lit()[0] and read_file("drift.csv") is none
  })
}

test "--check lists clips that are at the edges of what's allowed" {
  (added, file, listing) = each(
    (
      "--fps 24",
      "Logo 0:00 0 23\n  # Once more\n\tlogo 0:01 0 23 \n",
      "Logo: 0:00.000 to 0:01.000, frames 0 to 23\nlogo: 0:01.000 to 0:02.000, frames 0 to 23\n",
    ),
    (
      "--fps 23.976",
      "last 71582:47.295 4294967295 4294967295\n",
      "last: 71582:47.295 to 71582:47.337, frames 4294967295 to 4294967295\n",
    ),
    (
      "--fps 1000 --allowed-frames 6 --delay 01=0200",
      "flash 0:59.999 7 7\n",
      "flash: 0:59.999 to 1:00.000, frames 7 to 7\n",
    ),
  )
  with_dome(() => {
    write_file("show.txt", file)
    one_player = "--soundtrack 127.0.0.1:7000 --player 127.0.0.1:7001"
    result = run_command("{one_player} {added} --clips show.txt --check")
    expect result.exit_code == 0 and result.stdout == listing and result.stderr == ""
  })
}

test "--check lists the same clips at several rates, and they may overlap at a slower one" {
  with_dome(() => {
    write_file("show.txt", "opening 0:00 0 1799\nmain 2:00 5000 5999\n")
    (added, opening_ends, main_ends) = each(
      ("--fps 30", "1:00.000", "2:33.334"),
      ("--fps 60 --delay 2=100 --delay 3=140", "0:30.000", "2:16.667"),
      ("--fps 15", "2:00.000", "3:06.667"),
    )
    listed = run_command("{devices} {added} --clips show.txt --check")
    expect listed.exit_code == 0
      and listed.stdout.lines() == [
        "opening: 0:00.000 to {opening_ends}, frames 0 to 1799",
        "main: 2:00.000 to {main_ends}, frames 5000 to 5999",
      ]

    refused = run_command("{devices} --fps 14 --clips show.txt")
    expect refused.exit_code == 2 and refused.stdout == "" and refused.stderr.contains("line 2")
  })
}

test "--check takes delays anywhere, and prints what it would without them" {
  with_dome(() => {
    write_file("show.txt", "main 2:05.5 1000 45999\n")
    line = each("{arguments} --delay 2=100", "--delay 3=200 --delay 1=0 {arguments}")
    result = run_command("{line} --clips show.txt --check")
    expect result.exit_code == 0 and result.stderr == ""
    expect result.stdout == "main: 2:05.500 to 27:05.500, frames 1000 to 45999\n"
  })
}

test "a comment in the running order may be in any encoding" {
  with_dome(() => {
    write_file("show.txt", concat(["# Caf", [0xe9], "\nlogo 0:00 0 59\n"]))
    expect run_command("{arguments} --clips show.txt --check").exit_code == 0
  })
}
