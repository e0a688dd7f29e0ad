// The sessions that `generate` writes.
import server/scenarios { CommandResult, check_all_or_nothing, read_file_bytes, run_command }
import ../main { summary_of, with_sessions }

test "generate writes a clean session, which depends only on its seed" with scenarios {
  with_sessions(() => {
    for arguments in ["-o a --seed 5", "-o b --seed 5", "-o c --seed 6"] {
      expect run_command("generate --frames 3 {arguments}") == CommandResult {}
    }

    expect read_file_bytes("a") == read_file_bytes("b")
    expect read_file_bytes("a") != read_file_bytes("c")
    expect run_command("unpack a") == run_command("unpack a --plain")
    expect run_command("unpack a").exit_code == 0
  })
}

test "a seed gives the same samples that it always has" with scenarios {
  stdout = summary_of([
    "0,accel_x,275,0,-298,-10.749091,298,0",
    "0,accel_y,245,0,-300,-5.502041,300,0",
    "0,accel_z,292,0,1712,2011.318493,2300,0",
    "0,pressure,111,0,101007,101291.900901,101599,0",
    "0,light,87,0,228,1043.724138,1719,0",
    "0,battery,90,0,80,90.444444,100,0",
    "0,temperature,88,0,18.15625,21.072976,23.96875,0",
    "0,humidity,83,0,40.0625,50.003012,59.96875,0",
  ])

  with_sessions(() => {
    expect run_command("generate --out g.hub --frames 3 --seed 7") == CommandResult {}
    expect read_file_bytes("g.hub")?.size == 4547
    expect run_command("summary g.hub") == CommandResult { stdout }
  })
}

test "generate replaces its file whole or not at all" with scenarios {
  with_sessions(() => check_all_or_nothing("generate --frames 3 -o good"))
}
