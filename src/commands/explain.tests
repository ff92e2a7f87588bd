// `celog explain`
import server/scenarios { run_command }
import /src/main { with_tool }

test "explain shows the sample household's timers and habits" with scenarios {
  with_tool(() => {
    expect run_command("pack - new.cel", input: run_command("sample 21").stdout).exit_code == 0
    summary = run_command("explain new.cel").stdout
    expect summary.contains("hall_light off <- 2m0s after hall_motion detected\n")
    expect summary.contains(" <- daily at ")
    expect run_command("explain new.cel --events").stdout
      .contains("hall_light off  <- 2m0s after hall_motion detected\n")
  })
}
