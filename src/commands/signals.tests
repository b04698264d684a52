// What a hunt keeps when a signal ends it.
import sim
import unix { SignalKind }
import server/scenarios {
  CommandResult, DiskFault, HostProcess, read_file, run_command, start_command, write_file,
}
import ../main { with_tool }
import ./runs { Attempt, saved_game }
import ./samples { longest_list }

// Signals a hunt just before each of its file operations in turn, as the disk takes on this fault.
fn signaled_hunt(fault: DiskFault, options: Str = "", last_operation: Int = 40) -> HostProcess {
  (operation, signal) = (each(1..=last_operation), each(SignalKind.int, :term, :hup))
  hunt = start_command("{Attempt.long.command()} {options}")
  (_, paused) = sim.pause_at_file_operation(
    operation,
    1s,
    () => hunt.wait_for_exit(15s),
    _ => {
      scenarios.set_disk_fault(fault, optional: true)
      hunt.signal(signal)
    },
  )

  if operation == 1 { expect paused is not none }
  if operation == last_operation { expect paused is none }  // So no operation was left out.
  hunt
}

// Checks that the try is the game of `Attempt.long`. That's played again into a record of its own,
// since the first hunt's may be on a stalled disk, or hold another game.
fn expect_long_try() {
  expect run_command(Attempt.long.command("--record again")).exit_code == 0
  expect read_file("tries/try") == run_command("moves again").stdout
}

test "Ctrl-C ends a hunt that's waiting for a suspended hunt's lock" with scenarios {
  with_tool(() => {
    _ = sim.pause_at_file_operation(
      each(1..=20),
      1h,
      () => run_command(Attempt.short.command()),
      _ => {
        waiting = start_command(Attempt.long.command())
        if waiting.wait_for_exit(1s) is none { waiting.signal(:int) }
        expect waiting.wait_for_exit(1m) is not none
      },
    )
  })
}

test "a signal ends a hunt whose disk has stalled, and the game that it found is drawn"
    with scenarios {
  with_tool(() => {
    hunt = signaled_hunt(:stalled("."))
    expect hunt.exit_code() is not none
    expect hunt.stdout().contains("{Attempt.long.length} moves")
      == hunt.stderr().contains("found a game")
  })
}

test "a signal doesn't stop a hunt from saving its game on a slow disk" with scenarios {
  with_tool(() => {
    hunt = signaled_hunt(:slow(100ms))
    expect hunt.exit_code() == 0
    expect hunt.stdout().ends_with(Attempt.long.ending())
    expect run_command("show best") == CommandResult { stdout: hunt.stdout() }
  })
}

test "a hunt that's ended by a signal writes its try, even on a slow disk" with scenarios {
  with_tool(() => {
    write_file("tries/try", longest_list)
    hunt = signaled_hunt(:slow(100ms), "--found tries/try", 120)
    expect hunt.exit_code() == 0 and hunt.stdout().ends_with(Attempt.long.ending())
    expect_long_try()
  })
}

test "a hunt that gives up on its record still writes its try, if it searched" with scenarios {
  with_tool(() => {
    write_file("tries/try", longest_list)
    expect run_command(Attempt.short.command()).exit_code == 0
    hunt = signaled_hunt(:stalled("best"), "--found tries/try", 120)
    expect hunt.exit_code() is not none
    if hunt.stderr().contains("hunting with") {
      expect hunt.stdout().ends_with(Attempt.long.ending())
      expect_long_try()
    } else {
      expect hunt.stdout() == "" and read_file("tries/try") == longest_list
    }
  })
}

test "a hunt that gives up on its try still saves and draws, and exits with 2" with scenarios {
  with_tool(() => {
    write_file("tries/try", longest_list)
    hunt = signaled_hunt(:stalled("tries"), "--found tries/try", 120)
    expect hunt.exit_code() is not none
    if hunt.stderr().contains("hunting with") {
      is_late = hunt.stderr().ends_with("morpion: tries/try: gave up waiting to save it\n")
      expect hunt.exit_code() == if is_late { 2 } else { 0 }
      expect hunt.stdout().ends_with(Attempt.long.ending())
        and saved_game("best").length() == Attempt.long.length
    }
  })
}
