// `--hz`, in `unpack` and `summary`.
import server/scenarios { CommandResult, run_command }
import ../main { expect_refused, summary_of, with_sessions, write_parts }
import ../sessions { frame_at, junk, light_frames, timed_frames }

test "with --hz, unpack's times are in seconds" with scenarios {
  stdout = """
    time,sensor,value
    0.005000,light,40
    0.256000,battery,90
    1.000000,temperature,25.5
    4.100000,light,44
    4.101000,accel_x,12
    10.000000,light,50

    """

  with_sessions(() => {
    write_parts("s.hub", timed_frames)
    expect run_command("unpack s.hub --hz 1000") == CommandResult { stdout }
  })
}

test "seconds are rounded to six places, with halves going up" with scenarios {
  stdout = """
    time,sensor,value
    0.000031,light,2
    0.007813,light,4
    0.023438,light,6
    0.125000,battery,88
    0.250000,light,4
    0.375000,light,6
    0.500000,light,8
    0.625000,light,10
    0.750000,light,12
    0.875000,light,14
    1.000000,light,16
    1.000031,light,18

    """

  with_sessions(() => {
    write_parts("s.hub", [
      frame_at(0, [(1, :light, 2.0)], padding: 4),
      frame_at(17, [(256, :light, 4.0)], padding: 33),
      frame_at(256, [(768, :light, 6.0)], padding: 12),
      frame_at(768, [(4096, :battery, 88.0)], padding: 12),
      frame_at(4096, [(8192, :light, 4.0)], padding: 39),
      frame_at(8192, [(12288, :light, 6.0)], padding: 24),
      frame_at(12288, [(16384, :light, 8.0)], padding: 10),
      frame_at(16384, [(20480, :light, 10.0)]),
      frame_at(20480, [(24576, :light, 12.0)], padding: 18),
      frame_at(24576, [(28672, :light, 14.0)], padding: 19),
      frame_at(28672, [(32768, :light, 16.0)], padding: 7),
      frame_at(32768, [(32769, :light, 18.0)], padding: 4),
    ])

    expect run_command("unpack s.hub --hz 32768") == CommandResult { stdout }
  })
}

test "the last --hz counts, and --from and --to are still in ticks" with scenarios {
  with_sessions(() => {
    write_parts("s.hub", timed_frames)
    expect run_command("unpack s.hub --hz 1000 --hz 3 --plain --sensor light --from 6 --to 10001")
      == CommandResult { stdout: "time,sensor,value\n1366.666667,light,44\n3333.333333,light,50\n" }
  })
}

test "with --hz, windows start in seconds, and --every is still in ticks" with scenarios {
  stdout = summary_of([
    "0.000000,light,1,0,40,40.000000,40,0",
    "0.000000,battery,1,0,90,90.000000,90,0",
    "0.000000,temperature,1,0,25.5,25.500000,25.5,0",
    "0.122070,accel_x,1,0,12,12.000000,12,0",
    "0.122070,light,1,0,44,44.000000,44,0",
    "0.244141,light,1,0,50,50.000000,50,0",
  ])

  with_sessions(() => {
    write_parts("s.hub", timed_frames)
    expect run_command("summary s.hub --every 4000 --hz 32768") == CommandResult { stdout }
    expect run_command("summary s.hub --hz 1 --sensor light")
      == CommandResult { stdout: summary_of(["0.000000,light,3,0,40,44.666667,50,0"]) }
  })
}

test "--hz leaves rejections and exit codes as they are" with scenarios {
  stdout = """
    time,sensor,value
    5.000000,light,40
    256.000000,battery,90
    1000.000000,temperature,25.5
    4100.000000,light,44
    4101.000000,accel_x,12
    10000.000000,light,50

    """

  stderr = "hubbench: s.hub: rejected 4 bytes at offset 38: no frame starts there\n"
  with_sessions(() => {
    write_parts("s.hub", [timed_frames[0], junk] + timed_frames[1..])
    expect run_command("unpack s.hub --hz 1") == CommandResult { exit_code: 1, stdout, stderr }

    summarized = run_command("summary s.hub --hz 1")
    expect summarized.exit_code == 1 and summarized.stderr == stderr
  })
}

test "times get more places only where six could make two of them the same" with scenarios {
  (command, times) = each(
    ("unpack --hz 1000000", ["0.004100", "0.004101"]),
    ("unpack --hz 10000000", ["0.0004100", "0.0004101"]),
    ("unpack --hz 100000000", ["0.00004100", "0.00004101"]),
    ("summary --hz 100000000 --every 1", ["0.00004100", "0.00004101"]),
    ("summary --hz 100000000 --every 10", ["0.0000410", "0.0000410"]),
    ("summary --hz 100000000 --every 100", ["0.000041", "0.000041"]),
    ("summary --hz 100000000", ["0.000000", "0.000000"]),
  )

  with_sessions(() => {
    write_parts("s.hub", timed_frames)
    rows = run_command("{command} s.hub --from 4100 --to 4102").stdout
    expect rows.lines()[1..].map(row => row.cut(',').0) == times
  })
}

test "the places change just above 1 MHz and 10 MHz, or a window that's as short" with scenarios {
  (hz, summary_hz, zeros, last) = each(
    (1_000_000, 2_000_000, "0.00000", ""),
    (1_000_001, 2_000_001, "0.00000", "0"),
    (10_000_001, 20_000_001, "0.000000", "0"),
  )

  with_sessions(() => {
    write_parts("s.hub", light_frames)
    rows = [1, 2, 3, 4, 5].map(n => "{zeros}{n}{last},light,{10 * n}\n").join("")
    expect run_command("unpack s.hub --hz {hz}")
      == CommandResult { stdout: "time,sensor,value\n" + rows }

    stdout = summary_of([
      "{zeros}0{last},light,1,0,10,10.000000,10,0",
      "{zeros}1{last},light,2,0,20,25.000000,30,0",
      "{zeros}2{last},light,2,0,40,45.000000,50,0",
    ])

    expect run_command("summary s.hub --every 2 --hz {summary_hz}") == CommandResult { stdout }
  })
}

test "a wrong --hz exits with 2, names its option and prints nothing" with scenarios {
  command = each("unpack", "summary")
  with_sessions(() => {
    write_parts("s.hub", timed_frames[..1])
    for number in ["0", "100000001", "-1", "99999999999999999999", "1.5", "1e3", "x", ""] {
      expect_refused("{command} s.hub --hz {number}", "--hz")
    }

    expect_refused("bench s.hub --hz 1", "--hz")
    expect_refused("generate -o made --hz 1", "--hz")
  })
}
