// How a session starts and ends. The tests of whole sessions on other subjects are in scenes/.
import exec { Script, ScriptStep }
import unix { SignalKind }
import server/scenarios { CommandResult, run_command }
import ./scenes/setup { exercise, one_minute, stated_rows, wait, with_session }

with scenarios

test "a session runs out of time, and the program is saved and stopped" {
  with_session(one_minute, exercise(["chien", "SAVE"], delay: 10m), learner => {
    wait(10m + 20s)
    learner.type_text("chien\n")
    expect learner.wait_for_exit(1h) == 0
    expect Exec.stdin_of(0) == "chien\nSAVE\n" and Exec.signals.has(:term)
    expect learner.stdout() == """
      [You have 1:00. The clock runs only while the program waits for you.]
      [Type /time to see what's left, or /quit to save and stop.]
      Q1> chien
      Q2>\u{20}
      [Warning: 0:10 left in the session.]
      Q2>\u{20}
      [The session is over: the session's time ran out.]
      Q2> SAVE
      Done.
      >\u{20}

      Statement of time
        Thinking         1:00.0 of 1:00.0 allowed
        Program delays   20:30.0 (not charged)
        Breaks           0:00.0 (not charged), 0 of 0 taken
        Total            21:30.0
        Ended because    the session's time ran out
        Save command     sent, and the program prompted again
        Program          stopped

      """
  })
}

test "a program that ends by itself isn't sent the save command" {
  with_session(one_minute, [:stdout("> "), :read_until("\n"), :stdout("Bye")], learner => {
    learner.type_text("un\n")
    expect learner.wait_for_exit(1s) == 0 and Exec.stdin_of(0) == "un\n"
    expect learner.stdout().contains("Bye\n[The session is over: the program ended.]")
  })
}

test "what a program leaves running has save_wait, which changes nothing but the delays" {
  (work, waited) = each((29s, "0:39.0"), (1h, "0:40.1"))
  steps: List<ScriptStep> = [
    :stdout("> "),
    :read_until("SAVE\n"),
    :sleep(10s),
    :stdout("> "),
    :stderr("exited 3\n"),
    :sleep(work),
  ]
  with_session(one_minute, steps, learner => {
    learner.type_text("/quit\n")
    expect learner.wait_for_exit(41s) == 1 and Exec.signals.has(:term) == (work > 30s)
    rows = stated_rows(learner.stdout())
    expect rows.has("Program delays {waited} (not charged)") and rows.has("Total {waited}")
    expect rows.has("Save command sent, and then the program ended")
    expect rows.has("Program exited with code 3")
  })
}

test "the program is saved if the screen is lost" {
  with_session(one_minute, exercise(["SAVE"], delay: 1s), learner => {
    learner.close_output()
    expect learner.wait_for_exit(35s) == 3 and Exec.stdin_of(0) == "SAVE\n"
  })
}

test "a signal ends the session, after the answers and the save" {
  signal = each(SignalKind.term, SignalKind.int, SignalKind.hup, SignalKind.quit)
  with_session(one_minute, exercise(["un", "deux", "SAVE"], delay: 20s), learner => {
    wait(1s)
    learner.type_text("un\ndeux\n")
    learner.signal(signal)
    wait(1s)
    learner.signal(signal)
    expect learner.wait_for_exit(1h) == Int(signal.exit_code())
    expect Exec.stdin_of(0) == "un\ndeux\nSAVE\n"
    expect learner.stdout().contains("Ended because    it was interrupted")
  })
}

test "a session that can't start exits with 2" {
  good = `{"prompts": [">"], "save_command": "SAVE", "session_limit": "1m"}`
  scenarios.run(
    main,
    autostart: false,
    files: [
      ("good", good),
      ("bad", good.replace("1m", "0s")),
      ("vague", good.replace("}", `, "give_back": "yes"}`)),
    ],
    () => {
      Exec.register("/proc/self/exe", Script { steps: [:stderr("no such file or folder\n")] })
      for (arguments, message) in [
        ("--plan none quiz", "none: no such file or folder"),
        ("--plan bad quiz", `bad: "session_limit": must be more than 0s`),
        ("--plan vague quiz", `vague: "give_back": must be true or false`),
        ("--plan good quiz", "can't run quiz: no such file or folder"),
      ] {
        expect run_command(arguments)
          == CommandResult { exit_code: 2, stderr: "practice: {message}\n" }
      }
    },
  )
}

test "if the input can't be read, the program is saved and the statement says why" {
  with_session(one_minute, exercise(["SAVE"], delay: 1s), learner => {
    wait(1ms)
    simulate(replay: "short_reads(stdin, 1), error(Stdin.read, 1, failed(other))", () => {
      learner.type_text("un\ndeux\n")
      expect learner.wait_for_exit(3h) == 0
    })

    expect Exec.stdin_of(0) == "SAVE\n"
    expect learner.stdout().contains("Ended because    the input couldn't be read")
  })
}
