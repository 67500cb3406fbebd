// These tests run the real main on a simulated machine.
import server/scenarios { CommandResult, run_command }

// Server 1 has 60 rows of 1 kB, in 6 segments. A disk takes 100 ms to load one.
const loaded = """
  servers 4
  segment 10kB
  disk 100kB/s
  processor 1MB/s
  link 10MB/s
  latency 1ms
  jitter 0s
  table users on 1 tablets 6
  """

const fill = "write users 0..59 1kB\nsettle"

fn with_tool(scene: fn()) { scenarios.run(main, autostart: false, scene) }

fn play_script(actions: Str, setup: Str = "", arguments: Str = "") -> CommandResult {
  run_command(arguments, input: "{loaded}\n{setup}\n{fill}\n{actions}\n")
}

test "rows are unavailable during a recovery, and have their last versions after it"
    with scenarios {
  with_tool(() => {
    played = play_script("""
      write users 1 5B
      delete users 2
      settle
      crash 1
      read users 1
      write users 1 9B
      settle
      read users 1
      read users 2
      read users 99
      """)

    expect played.exit_code == 0
    expect played.stdout.contains("users 1   unavailable\n")
    expect played.stdout.contains("users 1   5 B, version 61, on server")
    expect played.stdout.contains("users 2   deleted, version 62, on server")
    expect played.stdout.contains("users 99  no such row")
    expect played.stdout.contains("users  open  59 rows on servers 2..4\n")
    expect played.stdout.ends_with("Writes: 62 acknowledged, 1 refused as unavailable\n")
  })
}

test "every write is accounted for" with scenarios {
  with_tool(() => {
    played = play_script("write users 60..69 1kB\ncrash 1", setup: "memory 67kB")
    expect played.stdout.ends_with(
      "60 acknowledged, 7 never answered, 3 refused for lack of memory\n"
    )
  })
}

test "a table is partly closed if one of its heirs is lost later" with scenarios {
  with_tool(() => {
    played = play_script("crash 1\nsettle\nlose head of 2\ncrash 2")
    expect played.exit_code == 1
    expect played.stdout.contains(
      "partly closed  40 rows on servers 3..4; the rest not recovered from server 2\n"
    )
  })
}

test "mistakes exit with 2" with scenarios {
  with_tool(() => {
    expect run_command("nowhere")
      == CommandResult { exit_code: 2, stderr: "recover: \"nowhere\": no such file or folder\n" }
    expect run_command("", input: "servers 2\ncrash 3").stderr
      == "recover: line 2: expected a number from 1 to 2, not `3`\n"
    expect play_script("lose segment 7 of 1") == CommandResult {
      exit_code: 2,
      stderr: "recover: line 12: no running peer has a good copy of segment 7 of server 1\n",
    }

    expect play_script("", arguments: "--heirs 0").exit_code == 2
  })
}
