// `--sensor`, `--from` and `--to`, in `unpack` and `summary`.
import server/scenarios { CommandResult, run_command }
import ../main {
  damage_report, expect_refused, summary_heading, summary_of, with_sessions, write_parts,
}
import ../sessions { light_frames, mixed_frames, noise }

test "unpack prints just the chosen rows, and reports damage beyond them" with scenarios {
  with_sessions(() => {
    write_parts("s.hub", mixed_frames + [noise])
    choice = "--sensor accel_x --sensor battery --from 2048 --to 8230"
    expect run_command("unpack s.hub {choice}{each("", " --plain")}") == CommandResult {
      exit_code: 1,
      stdout: "time,sensor,value\n2048,battery,88\n4100,accel_x,-258\n8208,battery,82\n",
      stderr: "hubbench: s.hub: rejected 5 bytes at offset 165: no frame starts there\n",
    }
  })
}

test "a sample has to meet every option, in any order and however often" with scenarios {
  (options, rows) = each(
    ("--sensor battery", "8193,battery,100\n16385,battery,100\n"),
    ("--from 12289", "12289,temperature,21.5\n16385,battery,100\n"),
    ("--to 4097", "4095,accel_x,-1\n"),
    (
      "--sensor battery --to 12287 --sensor accel_x --sensor battery",
      "4095,accel_x,-1\n8193,battery,100\n",
    ),
    ("--from 8193 --from 0 --to 8194 --to 4611686018427387904", "8193,battery,100\n"),
    ("--sensor light", ""),
    ("--from 4095 --to 4095", ""),
    ("--to 0", ""),
    ("--from 4611686018427387904", ""),
  )

  with_sessions(() => {
    expect run_command("unpack damaged {options}")
      == CommandResult { exit_code: 1, stdout: "time,sensor,value\n" + rows, stderr: damage_report }
  })
}

test "the latest --from and the earliest --to count, and not the last that are given"
    with scenarios {
  with_sessions(() => {
    write_parts("s.hub", light_frames)
    expect run_command("unpack s.hub --from 2 --from 1 --to 5 --to 9")
      == CommandResult { stdout: "time,sensor,value\n2,light,20\n3,light,30\n4,light,40\n" }
  })
}

test "a summary covers just the chosen samples, and its windows don't move" with scenarios {
  stdout = summary_of([
    "0,accel_x,1,0,-258,-258.000000,-258,0",
    "0,battery,1,0,88,88.000000,88,0",
    "5000,accel_x,1,0,10,10.000000,10,0",
    "5000,battery,1,0,82,82.000000,82,0",
  ])

  with_sessions(() => {
    write_parts("s.hub", mixed_frames)
    choice = "--sensor battery --sensor accel_x --sensor battery --from 2048 --to 8250"
    expect run_command("summary s.hub --every 5000 {choice}") == CommandResult { stdout }
    expect run_command("summary s.hub --from 4096 --to 4096")
      == CommandResult { stdout: summary_heading }
    expect run_command("summary damaged --to 1")
      == CommandResult { exit_code: 1, stdout: summary_heading, stderr: damage_report }
  })
}

test "a wrong choice exits with 2, names its option and prints nothing" with scenarios {
  command = each("unpack", "summary")
  with_sessions(() => {
    write_parts("s.hub", mixed_frames)
    expect_refused("{command} s.hub --from 4097 --to 4096", "--from")
    expect_refused("{command} s.hub --from 9 --from 1 --to 5 --to 20", "--from")
    for name in ["wind", "accel-x", "Light", "4", "light,battery"] {
      expect_refused("{command} s.hub --sensor {name}", "--sensor")
    }

    for number in ["-1", "4611686018427387905", "99999999999999999999", "1.5", "1e3", "x", ""] {
      for option in ["--from", "--to"] {
        expect_refused("{command} s.hub {option} {number}", option)
      }
    }
  })
}
