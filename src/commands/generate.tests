// The sessions that `generate` writes.
import server/scenarios { CommandResult, check_all_or_nothing, read_file_bytes, run_command }
import ../main { with_sessions }

test "generate writes a clean session, which depends only on its seed" with scenarios {
  with_sessions(() => {
    for arguments in ["-o a --seed 5", "-o b --seed 5", "-o c --seed 6"] {
      expect run_command("generate --frames 3 {arguments}") == CommandResult {}
    }

    expect read_file_bytes("a") == read_file_bytes("b")
    expect read_file_bytes("a") != read_file_bytes("c")
    expect run_command("unpack a") == run_command("unpack a --plain")
    expect run_command("unpack a").exit_code == 0
  })
}

test "generate replaces its file whole or not at all" with scenarios {
  with_sessions(() => check_all_or_nothing("generate --frames 3 -o good"))
}
