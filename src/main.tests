// These tests run the real main on a simulated machine, whose /proc holds ordinary files.
import server/scenarios { CommandResult, run_command, write_file }

fn write_thread(tid: Int, name: Str, state: Str = "S", process: Int = 70) {
  folder = "/proc/70/task/{tid}"
  write_file("{folder}/stat", "{tid} ({name}) {state} {"0 ".repeat(18)}500 0\n")
  write_file("{folder}/schedstat", "1000 1000 1\n")
  write_file("{folder}/status", "Tgid:\t{process}\nCpus_allowed_list:\t0-3\n")
}

fn with_process(scene: fn()) {
  scenarios.run(main, autostart: false, () => {
    write_thread(70, "main")
    write_thread(71, "track-left")
    write_thread(100, "track-right")
    scene()
  })
}

test "lists the living threads" with scenarios {
  with_process(() => {
    write_thread(70, "main", state: "Z")
    expect run_command("70").stdout == """
      TID  NAME         RUNNING  QUEUED  CPUS
       71  track-left      0.0%    0.0%  0-3
      100  track-right     0.0%    0.0%  0-3

      """
  })
}

test "refuses what isn't a process" with scenarios {
  with_process(() => {
    expect run_command("9")
      == CommandResult { exit_code: 1, stderr: "corefit: there's no process 9\n" }
    write_thread(70, "main", process: 60)
    expect run_command("70")
      == CommandResult { exit_code: 1, stderr: "corefit: 70 is a thread of process 60\n" }
  })
}
