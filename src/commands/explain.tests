// `celog explain`
import server/scenarios { CommandResult, run_command, write_file }
import /src/main { with_tool }

test "explain shows the sample household's timers and habits" with scenarios {
  with_tool(() => {
    expect run_command("pack - new.cel", input: run_command("sample 21").stdout).exit_code == 0
    summary = run_command("explain new.cel").stdout
    expect summary.contains("hall_light off <- 2m0s after hall_motion detected\n")
    expect summary.contains(" <- daily at ")
    expect run_command("explain new.cel --events").stdout
      .contains("hall_light off  <- 2m0s after hall_motion detected\n")
  })
}

// When there was motion in the hall, and when its light went off.
const hall_visits: List<(Text, Text)> = [
  ("06:00:00", "06:02:00"),
  ("06:28:53", "06:30:53"),
  ("07:35:54", "07:37:54"),
  ("07:51:11", "07:53:11"),
  ("08:35:21", "08:37:21"),
  ("10:03:50", "10:05:50"),
  ("10:23:38", "10:25:38"),
  ("11:21:30", "11:23:30"),
  ("11:34:27", "11:36:27"),
  ("13:16:52", "13:18:52"),
  ("13:55:03", "13:57:03"),
  ("14:20:07", "14:22:07"),
  ("15:24:33", "15:26:33"),
  ("15:40:24", "15:42:24"),
  ("16:25:42", "16:27:42"),
  ("17:39:35", "17:41:35"),
]

test "explain gives a timer's cost and saving, and the cost of the rest" with scenarios {
  with_tool(() => {
    visits = hall_visits.map(((motion, off)) => {
      "2027-01-08T{motion} hall_motion detected\n2027-01-08T{off} hall_light off\n"
    })

    write_file("hall.log", visits.join(""))
    expect run_command("pack hall.log hall.cel")
      == CommandResult { stdout: "32 lines, 1,216 bytes packed into 112\n" }
    expect run_command("explain hall.cel") == CommandResult { stdout: hall_summary }
  })
}

const hall_summary = """
  block 1 of 1: 2027-01-08T06:00:00 hall_motion detected ... 2027-01-08T17:41:35 hall_light off
  events  bits each  bytes saved  named as
      16       0.13           12  hall_light off <- 2m0s after hall_motion detected
      16      16.24               surprise
      32       8.19               all, and 52 bytes of names

  """
