// These tests run the real main on a simulated machine.
import cursor/low_bits
import server/scenarios {
  CommandResult, check_all_or_nothing, read_file_bytes, run_command, write_file,
}
import system { FakeDisk, FakeEnv }
import unix { FakeProcess, FakeStderr, Process, Stderr }
import ./fakes {
  Change, Faulty, FillingStdout, Line, Meddler, PatchyStderr, Screen, ScreenStderr, Slip,
}
import ./frame { Frame }
import ./packer { RawSample, pack }
import ./sessions {
  Part, bytes_of, encode_padded, frame_at, good_frame, junk, light_frames, mixed_frames,
  named_sessions, save_named_sessions, three_samples, timed_frames,
}
import ./simple
import ./unpackers { Unpacker, Unpackers }

const damage_report = """
  hubbench: damaged: rejected 1 byte at offset 24: no frame starts there
  hubbench: damaged: rejected 24 bytes at offset 25: the frame's bits run short
  hubbench: damaged: rejected 24 bytes at offset 49: the frame's padding isn't zero
  hubbench: damaged: rejected 20 bytes at offset 73: the frame's checksum is wrong
  hubbench: damaged: rejected 20 bytes at offset 117: the frame runs past the end of the session

  """

const two_frames_csv = """
  time,sensor,value
  4095,accel_x,-1
  4097,temperature,21.5
  8193,battery,100
  12287,accel_x,-1
  12289,temperature,21.5
  16385,battery,100

  """

fn with_sessions(scene: fn()) {
  scenarios.run(main, autostart: false, () => {
    for (name, bytes) in named_sessions() { write_file(name, bytes) }
    scene()
  })
}

fn write_parts(path: Str, parts: [Part]) { write_file(path, bytes_of(parts)) }

test "unpack prints every sample, with either unpacker" with scenarios {
  with_sessions(() => {
    expect run_command("unpack good") == CommandResult { stdout: two_frames_csv }
    expect run_command("unpack good --plain") == CommandResult { stdout: two_frames_csv }
    expect run_command("unpack empty") == CommandResult { stdout: "time,sensor,value\n" }
  })
}

test "unpack uses the table-driven unpacker, unless it's given --plain" with scenarios {
  culprit = each(Unpacker.all)
  with Unpackers = Faulty { culprit, reading: 4090 } {
    with_sessions(() => {
      expect (run_command("unpack good").stdout == two_frames_csv) == (culprit is :plain)
      expect (run_command("unpack good --plain").stdout == two_frames_csv) == (culprit is :fast)
    })
  }
}

test "unpack reports all damage, and prints only the good frames" with scenarios {
  with_sessions(() => {
    for command in ["unpack damaged", "unpack damaged --plain"] {
      expect run_command(command)
        == CommandResult { exit_code: 1, stdout: two_frames_csv, stderr: damage_report }
    }
  })
}

test "each tag has the name, width and encoding that README.md gives it" with scenarios {
  (tag, width, cells) = each(
    (0, 13, "accel_x,-4095"),
    (1, 13, "accel_y,-4095"),
    (2, 13, "accel_z,-4095"),
    (3, 19, "pressure,262145"),
    (4, 11, "light,1025"),
    (5, 7, "battery,65"),
    (6, 16, "temperature,-5.9604645e-8"),
    (7, 16, "humidity,-5.9604645e-8"),
  )

  // Two samples with a delta of 1, whose values have just their lowest and highest bits set.
  var bits = low_bits.Writer.new()
  for _ in 0..2 {
    bits.put(tag, 3)
    bits.put(1, 12)
    bits.put((1 << (width - 1)) + 1, width)
  }

  session = recording.encode(Frame { count: 2, reading: 0, payload: bits.finish() })
  with_sessions(() => {
    write_file("pair", session)
    expect run_command("unpack pair")
      == CommandResult { stdout: "time,sensor,value\n1,{cells}\n2,{cells}\n" }
  })
}

test "unpack prints a 16-bit float that isn't a finite number" with scenarios {
  with_sessions(() => {
    odd = [0x7c00, 0xfc00, 0x7e00].map(bits => RawSample {
      sensor: :humidity,
      delta: 1,
      field: i32(bits),
    })

    write_file("odd", recording.encode(pack(0, odd)))
    expect run_command("unpack odd").stdout
      == "time,sensor,value\n1,humidity,Infinity\n2,humidity,-Infinity\n3,humidity,NaN\n"
  })
}

test "unpack keeps the sign of a 16-bit float's zero, with either unpacker" with scenarios {
  with_sessions(() => {
    write_parts("zeros.hub", [
      frame_at(135, [(136, :temperature, -0.0), (138, :temperature, 0.0)]),
      frame_at(161, [(164, :humidity, -0.0)]),
      frame_at(225, [(229, :humidity, 0.0)]),
    ])

    stdout = """
      time,sensor,value
      136,temperature,-0
      138,temperature,0
      164,humidity,-0
      229,humidity,0

      """

    expect run_command("unpack zeros.hub") == CommandResult { stdout }
    expect run_command("unpack zeros.hub --plain") == CommandResult { stdout }
  })
}

test "-0 has a sign, but an integer's 0 and a NaN whose sign bit is set don't" with scenarios {
  with_sessions(() => {
    write_parts("signs.hub", [
      :good(35, [RawSample { sensor: :temperature, delta: 1, field: 0xfe00 }]),  // a NaN
      frame_at(103, [(104, :temperature, -F32.infinity())]),
      frame_at(292, [(293, :temperature, -1.0)]),
      frame_at(359, [(360, :temperature, -1.1920929e-7)]),
      frame_at(421, [(422, :accel_x, 0.0)]),
      frame_at(518, [(519, :light, 0.0)]),
      frame_at(610, [(611, :temperature, -0.0)]),
    ])

    stdout = """
      time,sensor,value
      36,temperature,NaN
      104,temperature,-Infinity
      293,temperature,-1
      360,temperature,-1.1920929e-7
      422,accel_x,0
      519,light,0
      611,temperature,-0

      """

    expect run_command("unpack signs.hub") == CommandResult { stdout }
  })
}

test "a repeated frame is accepted again, a turn later" with scenarios {
  with_sessions(() => {
    frame = frame_at(1011, [(1016, :temperature, -0.0)])
    write_parts("twice.hub", [frame, frame])
    expect run_command("unpack twice.hub")
      == CommandResult { stdout: "time,sensor,value\n1016,temperature,-0\n5112,temperature,-0\n" }
  })
}

test "a quiet hub's turns count only if its empty frames are less than a turn apart"
    with scenarios {
  (at_wrap, mid_turn) = (Part.good(0, []), Part.padded(1024, [], 14))
  with_sessions(() => {
    write_parts("quiet.hub", [
      frame_at(0, [(100, :battery, 10.0)], padding: 61),
      at_wrap,
      at_wrap,
      at_wrap,
      frame_at(4096, [(4196, :battery, 20.0)], padding: 53),
      mid_turn,
      at_wrap,
      mid_turn,
      at_wrap,
      mid_turn,
      at_wrap,
      frame_at(16_384, [(16_484, :battery, 30.0)]),
    ])

    stdout = "time,sensor,value\n100,battery,10\n4196,battery,20\n16484,battery,30\n"
    expect run_command("unpack quiet.hub") == CommandResult { stdout }
  })
}

test "where two frames would share a byte, the earlier one keeps it" with scenarios {
  with_sessions(() => {
    write_parts("shared.hub", [
      // This one has lost its last byte, an H, which is also the next one's first.
      :junk(copy frame_at(34, [(35, :temperature, -0.00048828125)]).bytes()[..16]),
      frame_at(321, [(323, :battery, 80.0)]),
      frame_at(610, [(611, :temperature, -0.0)]),
    ])

    expect run_command("unpack shared.hub") == CommandResult {
      exit_code: 1,
      stdout: "time,sensor,value\n35,temperature,-0.00048828125\n611,temperature,-0\n",
      stderr: "hubbench: shared.hub: rejected 15 bytes at offset 17: no frame starts there\n",
    }
  })
}

const noise = Part.junk(copy "noise".bytes)

test "unpack prints just the chosen rows, and reports damage beyond them" with scenarios {
  with_sessions(() => {
    write_parts("s.hub", mixed_frames + [noise])
    choice = "--sensor accel_x --sensor battery --from 2048 --to 8230"
    expect run_command("unpack s.hub {choice}{each("", " --plain")}") == CommandResult {
      exit_code: 1,
      stdout: "time,sensor,value\n2048,battery,88\n4100,accel_x,-258\n8208,battery,82\n",
      stderr: "hubbench: s.hub: rejected 5 bytes at offset 165: no frame starts there\n",
    }
  })
}

test "a sample has to meet every option, in any order and however often" with scenarios {
  (options, rows) = each(
    ("--sensor battery", "8193,battery,100\n16385,battery,100\n"),
    ("--from 12289", "12289,temperature,21.5\n16385,battery,100\n"),
    ("--to 4097", "4095,accel_x,-1\n"),
    (
      "--sensor battery --to 12287 --sensor accel_x --sensor battery",
      "4095,accel_x,-1\n8193,battery,100\n",
    ),
    ("--from 8193 --from 0 --to 8194 --to 4611686018427387904", "8193,battery,100\n"),
    ("--sensor light", ""),
    ("--from 4095 --to 4095", ""),
    ("--to 0", ""),
    ("--from 4611686018427387904", ""),
  )

  with_sessions(() => {
    expect run_command("unpack damaged {options}")
      == CommandResult { exit_code: 1, stdout: "time,sensor,value\n" + rows, stderr: damage_report }
  })
}

fn expect_refused(command: Str, option: Str) {
  result = run_command(command)
  expect result.exit_code == 2 and result.stdout == "" and result.stderr.contains(option)
}

test "a wrong choice exits with 2, names its option and prints nothing" with scenarios {
  command = each("unpack", "summary")
  with_sessions(() => {
    write_parts("s.hub", mixed_frames)
    expect_refused("{command} s.hub --from 4097 --to 4096", "--from")
    expect_refused("{command} s.hub --from 9 --from 1 --to 5 --to 20", "--from")
    for name in ["wind", "accel-x", "Light", "4", "light,battery"] {
      expect_refused("{command} s.hub --sensor {name}", "--sensor")
    }

    for number in ["-1", "4611686018427387905", "99999999999999999999", "1.5", "1e3", "x", ""] {
      for option in ["--from", "--to"] {
        expect_refused("{command} s.hub {option} {number}", option)
      }
    }
  })
}

const summary_heading = "start,sensor,count,nonfinite,min,mean,max,rejections\n"

fn summary_of(rows: [Str]) -> Text { summary_heading + rows.map(row => "{row}\n").join("") }

test "without --every, the session is one window" with scenarios {
  stdout = summary_of([
    "0,accel_x,3,0,-258,-81.333333,10,0",
    "0,light,1,0,1000,1000.000000,1000,0",
    "0,battery,3,0,82,86.666667,90,0",
  ])

  with_sessions(() => {
    write_parts("s.hub", mixed_frames)
    expect run_command("summary s.hub") == CommandResult { stdout }
    expect run_command("summary s.hub --every 4611686018427387904") == CommandResult { stdout }
    expect run_command("summary empty") == CommandResult { stdout: summary_heading }
  })
}

test "windows begin at multiples of N, wherever frames begin or the counter wraps" with scenarios {
  stdout = summary_of([
    "0,battery,1,0,90,90.000000,90,0",
    "2048,battery,1,0,88,88.000000,88,0",
    "4096,accel_x,1,0,-258,-258.000000,-258,0",
    "4096,light,1,0,1000,1000.000000,1000,0",
    "8192,accel_x,2,0,4,7.000000,10,0",
    "8192,battery,1,0,82,82.000000,82,0",
  ])

  with_sessions(() => {
    write_parts("s.hub", mixed_frames)
    expect run_command("summary s.hub --every 2048") == CommandResult { stdout }
  })
}

test "a summary of zeros, halves, and values that are tiny, huge or not finite" with scenarios {
  stdout = summary_of([
    "0,temperature,2,0,-0,0.000000,0,0",
    "0,humidity,2,2,,,,0",
    "1000,temperature,2,1,-0.0078125,-0.007813,-0.0078125,0",
    "1000,humidity,1,0,-1.1920929e-7,0.000000,-1.1920929e-7,0",
    "2000,temperature,3,0,-49152,0.002604,49152,0",
  ])

  with_sessions(() => {
    write_parts("s.hub", [
      frame_at(16, [(18, :temperature, 0.0)], padding: 4),
      frame_at(32, [(34, :temperature, -0.0)], padding: 36),
      frame_at(48, [(50, :humidity, F32.nan())], padding: 4),
      frame_at(64, [(66, :humidity, F32.infinity())], padding: 5),
      frame_at(1008, [(1010, :temperature, -0.0078125)], padding: 32),
      frame_at(1024, [(1026, :temperature, -F32.infinity())], padding: 17),
      frame_at(1040, [(1042, :humidity, -1.1920929e-7)], padding: 2),
      frame_at(2000, [(2002, :temperature, 49152.0)], padding: 43),
      frame_at(2016, [(2018, :temperature, 0.0078125)], padding: 2),
      frame_at(2032, [(2034, :temperature, -49152.0)], padding: 6),
    ])

    expect run_command("summary s.hub --every 1000") == CommandResult { stdout }
  })
}

test "each row counts the rejections before its own last sample" with scenarios {
  stdout = summary_of([
    "0,accel_x,1,0,-258,-258.000000,-258,0",
    "0,light,1,0,1000,1000.000000,1000,0",
    "0,battery,2,0,88,89.000000,90,0",
    "5000,accel_x,2,0,4,7.000000,10,2",
    "5000,battery,1,0,82,82.000000,82,1",
  ])

  with_sessions(() => {
    frames = mixed_frames
    short = Part.short(36, [RawSample { sensor: :accel_x, delta: 4, field: 100 }])
    write_parts("s.hub", [
      frames[0],
      frames[1],
      short,
      frames[2],
      frames[3],
      noise,
      frames[4],
      :start_of_frame(4),
    ])
    stderr = run_command("unpack s.hub").stderr
    expect stderr.lines().count(line => line.contains("rejected")) == 3
    expect run_command("summary s.hub --every 5000{each("", " --plain")}")
      == CommandResult { exit_code: 1, stdout, stderr }
  })
}

test "a summary covers just the chosen samples, and its windows don't move" with scenarios {
  stdout = summary_of([
    "0,accel_x,1,0,-258,-258.000000,-258,0",
    "0,battery,1,0,88,88.000000,88,0",
    "5000,accel_x,1,0,10,10.000000,10,0",
    "5000,battery,1,0,82,82.000000,82,0",
  ])

  with_sessions(() => {
    write_parts("s.hub", mixed_frames)
    choice = "--sensor battery --sensor accel_x --sensor battery --from 2048 --to 8250"
    expect run_command("summary s.hub --every 5000 {choice}") == CommandResult { stdout }
    expect run_command("summary s.hub --from 4096 --to 4096")
      == CommandResult { stdout: summary_heading }
    expect run_command("summary damaged --to 1")
      == CommandResult { exit_code: 1, stdout: summary_heading, stderr: damage_report }
  })
}

test "summary uses the table-driven unpacker, unless it's given --plain" with scenarios {
  culprit = each(Unpacker.all)
  with Unpackers = Faulty { culprit, reading: 4090 } {
    with_sessions(() => {
      right = "0,accel_x,2,0,-1,-1.000000,-1,0"
      expect run_command("summary good").stdout.contains(right) == (culprit is :plain)
      expect run_command("summary good --plain").stdout.contains(right) == (culprit is :fast)
    })
  }
}

test "a wrong --every or a missing file exits with 2, and prints no summary" with scenarios {
  with_sessions(() => {
    for number in ["0", "-1", "4611686018427387905", "1.5", "x", ""] {
      expect_refused("summary good --every {number}", "--every")
    }

    expect_refused("unpack good --every 1", "--every")
    expect_refused("summary x", "x: no such file or folder")
  })
}

test "with --hz, unpack's times are in seconds" with scenarios {
  stdout = """
    time,sensor,value
    0.005000,light,40
    0.256000,battery,90
    1.000000,temperature,25.5
    4.100000,light,44
    4.101000,accel_x,12
    10.000000,light,50

    """

  with_sessions(() => {
    write_parts("s.hub", timed_frames)
    expect run_command("unpack s.hub --hz 1000") == CommandResult { stdout }
  })
}

test "seconds are rounded to six places, with halves going up" with scenarios {
  stdout = """
    time,sensor,value
    0.000031,light,2
    0.007813,light,4
    0.023438,light,6
    0.125000,battery,88
    0.250000,light,4
    0.375000,light,6
    0.500000,light,8
    0.625000,light,10
    0.750000,light,12
    0.875000,light,14
    1.000000,light,16
    1.000031,light,18

    """

  with_sessions(() => {
    write_parts("s.hub", [
      frame_at(0, [(1, :light, 2.0)], padding: 4),
      frame_at(17, [(256, :light, 4.0)], padding: 33),
      frame_at(256, [(768, :light, 6.0)], padding: 12),
      frame_at(768, [(4096, :battery, 88.0)], padding: 12),
      frame_at(4096, [(8192, :light, 4.0)], padding: 39),
      frame_at(8192, [(12288, :light, 6.0)], padding: 24),
      frame_at(12288, [(16384, :light, 8.0)], padding: 10),
      frame_at(16384, [(20480, :light, 10.0)]),
      frame_at(20480, [(24576, :light, 12.0)], padding: 18),
      frame_at(24576, [(28672, :light, 14.0)], padding: 19),
      frame_at(28672, [(32768, :light, 16.0)], padding: 7),
      frame_at(32768, [(32769, :light, 18.0)], padding: 4),
    ])

    expect run_command("unpack s.hub --hz 32768") == CommandResult { stdout }
  })
}

test "the last --hz counts, and --from and --to are still in ticks" with scenarios {
  with_sessions(() => {
    write_parts("s.hub", timed_frames)
    expect run_command("unpack s.hub --hz 1000 --hz 3 --plain --sensor light --from 6 --to 10001")
      == CommandResult { stdout: "time,sensor,value\n1366.666667,light,44\n3333.333333,light,50\n" }
  })
}

test "with --hz, windows start in seconds, and --every is still in ticks" with scenarios {
  stdout = summary_of([
    "0.000000,light,1,0,40,40.000000,40,0",
    "0.000000,battery,1,0,90,90.000000,90,0",
    "0.000000,temperature,1,0,25.5,25.500000,25.5,0",
    "0.122070,accel_x,1,0,12,12.000000,12,0",
    "0.122070,light,1,0,44,44.000000,44,0",
    "0.244141,light,1,0,50,50.000000,50,0",
  ])

  with_sessions(() => {
    write_parts("s.hub", timed_frames)
    expect run_command("summary s.hub --every 4000 --hz 32768") == CommandResult { stdout }
    expect run_command("summary s.hub --hz 1 --sensor light")
      == CommandResult { stdout: summary_of(["0.000000,light,3,0,40,44.666667,50,0"]) }
  })
}

test "--hz leaves rejections and exit codes as they are" with scenarios {
  stdout = """
    time,sensor,value
    5.000000,light,40
    256.000000,battery,90
    1000.000000,temperature,25.5
    4100.000000,light,44
    4101.000000,accel_x,12
    10000.000000,light,50

    """

  stderr = "hubbench: s.hub: rejected 4 bytes at offset 38: no frame starts there\n"
  with_sessions(() => {
    write_parts("s.hub", [timed_frames[0], junk] + timed_frames[1..])
    expect run_command("unpack s.hub --hz 1") == CommandResult { exit_code: 1, stdout, stderr }

    summarized = run_command("summary s.hub --hz 1")
    expect summarized.exit_code == 1 and summarized.stderr == stderr
  })
}

test "times get more places only where six could make two of them the same" with scenarios {
  (command, times) = each(
    ("unpack --hz 1000000", ["0.004100", "0.004101"]),
    ("unpack --hz 10000000", ["0.0004100", "0.0004101"]),
    ("unpack --hz 100000000", ["0.00004100", "0.00004101"]),
    ("summary --hz 100000000 --every 1", ["0.00004100", "0.00004101"]),
    ("summary --hz 100000000 --every 10", ["0.0000410", "0.0000410"]),
    ("summary --hz 100000000 --every 100", ["0.000041", "0.000041"]),
    ("summary --hz 100000000", ["0.000000", "0.000000"]),
  )

  with_sessions(() => {
    write_parts("s.hub", timed_frames)
    rows = run_command("{command} s.hub --from 4100 --to 4102").stdout
    expect rows.lines()[1..].map(row => row.cut(',').0) == times
  })
}

test "the places change just above 1 MHz and 10 MHz, or a window that's as short" with scenarios {
  (hz, summary_hz, zeros, last) = each(
    (1_000_000, 2_000_000, "0.00000", ""),
    (1_000_001, 2_000_001, "0.00000", "0"),
    (10_000_001, 20_000_001, "0.000000", "0"),
  )

  with_sessions(() => {
    write_parts("s.hub", light_frames)
    rows = [1, 2, 3, 4, 5].map(n => "{zeros}{n}{last},light,{10 * n}\n").join("")
    expect run_command("unpack s.hub --hz {hz}")
      == CommandResult { stdout: "time,sensor,value\n" + rows }

    stdout = summary_of([
      "{zeros}0{last},light,1,0,10,10.000000,10,0",
      "{zeros}1{last},light,2,0,20,25.000000,30,0",
      "{zeros}2{last},light,2,0,40,45.000000,50,0",
    ])

    expect run_command("summary s.hub --every 2 --hz {summary_hz}") == CommandResult { stdout }
  })
}

test "a wrong --hz exits with 2, names its option and prints nothing" with scenarios {
  command = each("unpack", "summary")
  with_sessions(() => {
    write_parts("s.hub", timed_frames[..1])
    for number in ["0", "100000001", "-1", "99999999999999999999", "1.5", "1e3", "x", ""] {
      expect_refused("{command} s.hub --hz {number}", "--hz")
    }

    expect_refused("bench s.hub --hz 1", "--hz")
    expect_refused("generate -o made --hz 1", "--hz")
  })
}

fn bench_report(name: Str, rejections: Int) -> Text {
  """
    {name}: the unpackers agree on every frame
    frames accepted  2
    rejections       {rejections}
    samples          6
    counter wraps    4
    frames timed     2

    """
}

test "bench sums up a session, and then times both unpackers" with scenarios {
  with_sessions(() => {
    result = run_command("bench good")
    expect result.exit_code == 0 and result.stderr == ""
    expect result.stdout.starts_with(bench_report("good", rejections: 0))
    expect result.stdout.contains("\nplain ") and result.stdout.contains("\ntable ")
  })
}

test "bench has nothing to time in an empty session" with scenarios {
  with_sessions(() => {
    result = run_command("bench empty")
    expect result.exit_code == 0 and result.stdout.ends_with("frames timed     0\n")
  })
}

test "bench counts empty frames and their turns, but doesn't time them" with scenarios {
  with_sessions(() => {
    write_parts("quiet.hub", [
      frame_at(2005, []),
      frame_at(4213, []),
      frame_at(5606, [], padding: 3),
      frame_at(8289, []),
    ])

    stdout = """
      quiet.hub: the unpackers agree on every frame
      frames accepted  4
      rejections       0
      samples          0
      counter wraps    2
      frames timed     0

      """

    expect run_command("bench quiet.hub") == CommandResult { stdout }
  })
}

test "bench has nothing to time if the only frame with samples is rejected" with scenarios {
  with_sessions(() => {
    write_parts("short.hub", [
      frame_at(2005, []),
      :short(37, [RawSample { sensor: :temperature, delta: 1, field: 0 }]),
      frame_at(4213, []),
    ])

    stdout = """
      short.hub: the unpackers agree on every frame
      frames accepted  2
      rejections       1
      samples          0
      counter wraps    1
      frames timed     0

      """

    stderr = "hubbench: short.hub: rejected 17 bytes at offset 13: the frame's bits run short\n"
    expect run_command("bench short.hub") == CommandResult { exit_code: 1, stdout, stderr }
  })
}

test "bench starts each session afresh, and exits with the worst outcome" with scenarios {
  with_sessions(() => {
    result = run_command("bench damaged good")
    expect result.exit_code == 1 and result.stderr == damage_report
    expect result.stdout.starts_with(bench_report("damaged", rejections: 5))
    expect result.stdout.contains(bench_report("good", rejections: 0))

    after_missing = run_command("bench x damaged")
    expect after_missing.exit_code == 2
    expect after_missing.stderr == "hubbench: x: no such file or folder\n" + damage_report
  })
}

fn dispute_report(plain: Str, fast: Str) -> Text {
  "hubbench: disputed: rejected 1 byte at offset 24: no frame starts there\n"
    + "hubbench: disputed: the unpackers disagree in the frame that ends at offset 42: "
    + "the plain one gave {plain}, and the table-driven one {fast}\n"
}

test "a disagreement gives its message, no timings and exit code 3" with scenarios {
  (slip, right, wrong) = each(
    (Slip.wrong_value, "light 9 at time 8200", "light 10 at time 8200"),
    (Slip.turn_late, "light 9 at time 8200", "light 9 at time 12296"),
    (Slip.rejects, "1 sample from time 8199", "a rejection (the frame's bits run short)"),
  )

  culprit = each(Unpacker.all)
  stderr = if culprit is :fast {
    dispute_report(right, wrong)
  } else {
    dispute_report(wrong, right)
  }

  with Unpackers = Faulty { culprit, reading: 7, slip } {
    with_sessions(() => {
      expect run_command("bench disputed") == CommandResult { exit_code: 3, stderr }
    })
  }
}

test "a disagreement outranks any other outcome, and the next session still runs" with scenarios {
  with Unpackers = Faulty { culprit: :fast, reading: 7 } {
    with_sessions(() => {
      other = each("good", "damaged", "x")
      expect run_command("bench {other} disputed").exit_code == 3

      alone = run_command("bench {other}")
      expect run_command("bench disputed {other}") == CommandResult {
        exit_code: 3,
        stdout: "\n" + alone.stdout,
        stderr: dispute_report("light 9 at time 8200", "light 10 at time 8200") + alone.stderr,
      }
    })
  }
}

test "generate writes a clean session, which depends only on its seed" with scenarios {
  with_sessions(() => {
    for arguments in ["-o a --seed 5", "-o b --seed 5", "-o c --seed 6"] {
      expect run_command("generate --frames 3 {arguments}") == CommandResult {}
    }

    expect read_file_bytes("a") == read_file_bytes("b")
    expect read_file_bytes("a") != read_file_bytes("c")
    expect run_command("unpack a") == run_command("unpack a --plain")
    expect run_command("unpack a").exit_code == 0
  })
}

test "generate replaces its file whole or not at all" with scenarios {
  with_sessions(() => check_all_or_nothing("generate --frames 3 -o good"))
}

test "a missing file or a wrong command line exits with 2" with scenarios {
  with_sessions(() => {
    expect run_command("unpack x")
      == CommandResult { exit_code: 2, stderr: "hubbench: x: no such file or folder\n" }
    expect run_command("unpack").exit_code == 2
    expect run_command("bench").exit_code == 2
    expect run_command("--help").stdout.contains("usage")
  })
}

fn run_main(command: Str) -> u8 {
  arguments: List<Text> = command.words().map(word => "{word}")
  with Env = FakeEnv { arguments }, Process = FakeProcess.new() { main() }
}

// Returns the exit code, and the size of all that it tried to print.
fn run_with_room(command: Str, room: Int) -> (u8, Int) {
  with Stdout, Console = FillingStdout { room } { (run_main(command), Stdout.size) }
}

test "lost output gives exit code 2, unless the unpackers disagree"
    with Fs, Disk, FileInfo, FileControl = FakeDisk.new(), Stderr = FakeStderr.new() {
  (command, usual_code) = each(
    ("unpack good", 0),
    ("unpack damaged", 1),
    ("summary good", 0),
    ("summary damaged --every 5000", 1),
    ("bench good", 0),
    ("bench damaged", 1),
    ("bench damaged good", 1),
    ("bench good x", 2),
    ("bench good disputed", 3),
    ("generate --frames 1 -o /dev/stdout", 0),
  )

  save_named_sessions()
  with Unpackers = Faulty { culprit: :fast, reading: 7 } {
    (code, size) = run_with_room(command, 1_000_000)
    expect code == usual_code
    expect run_with_room(command, size).0 == usual_code
    expect run_with_room(command, each(0, size / 2, size - 1)).0 == max(usual_code, 2)
  }
}

// Returns the exit code, and all that it showed.
fn run_on_screen(command: Str) -> (u8, Text) {
  with Stdout, Console = Screen {}, Stderr = ScreenStderr {} { (run_main(command), Stdout.text) }
}

// Each frame takes 1,024 bytes, and has one sample with this value.
fn even_session(frames: Int, value: i32) -> List<u8> {
  frame = pack(0, [RawSample { sensor: :light, delta: 1, field: value }])
  padding = List.filled(1024 - recording.header_size - frame.payload.size, u8(0))
  List.filled(frames, encode_padded(frame, padding)).join([])
}

const changed_message = "hubbench: session: it has changed since it was read\n"

test "a file that's overwritten while it's read gives a message and exit code 2"
    with Fs, Disk, FileInfo, FileControl = FakeDisk.new() {
  command = each("unpack", "summary", "bench")
  io.save("session", even_session(100, 1))
  with Disk = Meddler { offset: 10_000, change: :copy_over(even_session(100, 2)) } {
    (code, shown) = run_on_screen("{command} session")
    expect code == 2 and shown.ends_with(changed_message)

    // A summary's one window is still open, and `bench` has no report.
    if command == "summary" { expect shown == summary_heading + changed_message }
    if command == "bench" { expect shown == changed_message }
  }
}

// Sizes and offsets on both sides of the 4,096th byte, and of the reads that follow it.
type Offset = Int where 0 <= it <= 30_000

type Meddling =
  | flip(Offset)
  | cut(Offset)
  | grow(Offset)
  | copy_other(Offset)
  | rename_other(Offset)

// Runs a command on a session of `size` bytes, which is meddled with once `offset` has been read.
fn expect_first_bytes_watched(command: Str, size: Size, offset: Size, meddling: Meddling) {
  (before, other) = (copy even_session(30, 1)[..size], even_session(30, 2))
  change: Change = match meddling {
    :flip(at) => :write(at % size, [~before[at % size]])
    :cut(at) => :copy_over(before.first_items(at))
    :grow(more) => :write(size, other[..more])
    :copy_other(other_size) => :copy_over(other[..other_size])
    :rename_other(other_size) => :rename_over(other[..other_size])
  }

  io.save("session", before)
  undisturbed = run_on_screen("{command} session")
  (code, shown) = with Disk = Meddler { offset, change } { run_on_screen("{command} session") }
  if meddling is :grow(_) | :rename_other(_) {
    expect (code, shown) == undisturbed
  } else if io.read("session").starts_with(before.first_items(4096)) {
    expect not shown.contains(changed_message)
  } else {
    expect code == 2 and shown.ends_with(changed_message)
    expect not shown.contains("frames accepted") and not shown.contains("\n0,light")
  }
}

test "a file has changed just if its first 4,096 bytes have" (last: Offset, at: Offset, m: Meddling)
    with Fs, Disk, FileInfo, FileControl = FakeDisk.new() {
  expect_first_bytes_watched(each("unpack", "summary"), last + 1, min(4095 + at, last), m)
}

test "the 4,096th byte is watched, or the last of a shorter file, and no later one"
    with Fs, Disk, FileInfo, FileControl = FakeDisk.new() {
  size = each(1, 1024, 4096, 4097, 30_000)
  meddling = each(
    Meddling.flip(0),
    :flip(4095),
    :flip(4096),
    :cut(0),
    :cut(4095),
    :cut(4096),
    :grow(5000),
    :rename_other(5000),
  )

  expect_first_bytes_watched(each("unpack", "summary"), size, min(4095, size - 1), meddling)
}

const drop_message = "hubbench: /dev/hub: the system reported an error\n"

test "when a line drops, its frames and damage come out as a file's would, and then the error"
    with Fs, Disk, FileInfo, FileControl = FakeDisk.new() {
  // The header after the first frame declares 16 KB, and the last frame is cut short.
  frames = light_frames
  header = Part.junk(concat(["HUB1abcd", [0, 0x40, 1, 0, 0]]))
  Fs.files["/dev/hub"] =
    bytes_of([frames[0], header, frames[1], frames[2]]) + frames[3].bytes()[..15]
  (first_loss, last_loss) = (
    "hubbench: /dev/hub: rejected 13 bytes at offset 18: {recording.Damage.cut_off.message}\n",
    "hubbench: /dev/hub: rejected 15 bytes at offset 84: {recording.Damage.cut_off.message}\n",
  )

  unpacked = "time,sensor,value\n1,light,10\n{first_loss}2,light,20\n3,light,30\n{last_loss}"
  with Disk = Line {} { expect run_on_screen("unpack /dev/hub") == (1, unpacked) }
  with Disk = Line { drops: true } {
    expect run_on_screen("unpack /dev/hub") == (2, unpacked + drop_message)
    expect run_on_screen("bench /dev/hub") == (2, first_loss + last_loss + drop_message)

    // The window from 3 to 5 is still open.
    ended = "0,light,2,0,10,15.000000,20,1\n"
    expect run_on_screen("summary /dev/hub --every 3")
      == (2, summary_heading + first_loss + ended + last_loss + drop_message)
  }
}

// What a command shows for a file of these bytes, less the rows of a summary's open window.
fn shown_before_the_end(command: Str, name: Str, bytes: [u8]) -> Text {
  io.save("whole", bytes)
  var lines =
    run_on_screen("{command} whole").1.replace("whole:", "{name}:").lines().map(line => "{line}\n")
  if command.strip_prefix("summary --every ")?.to_int() is some(every) {
    open_start = (simple.end_time(bytes) + 1) / every * every
    lines.retain(line => not line.starts_with("{open_start},"))
  }

  lines.join("")
}

test "a line may drop after any bytes" (parts: List<Part>)
    with Fs, Disk, FileInfo, FileControl = FakeDisk.new() {
  (command, bytes) = (each("unpack", "summary --every 1000"), bytes_of(parts))
  Fs.files["/dev/hub"] = bytes
  expected = shown_before_the_end(command, "/dev/hub", bytes) + drop_message
  with Disk = Line { drops: true } { expect run_on_screen("{command} /dev/hub") == (2, expected) }
}

test "a file may be cut short after any bytes, while it's read" (frames: u8, parts: List<Part>)
    with Fs, Disk, FileInfo, FileControl = FakeDisk.new() {
  command = each("unpack", "summary --every 1000")
  kept = even_session(5 + frames % 64, 1) + bytes_of(parts)
  io.save("session", kept + even_session(1, 1))
  expected = shown_before_the_end(command, "session", kept) + "hubbench: session: it's busy\n"
  with Disk = Meddler { offset: 0, change: :copy_over(kept) } {
    expect run_on_screen("{command} session") == (2, expected)
  }
}

// Leaves out the rejections and the pauses.
fn rows_of(shown: Str) -> List<Str> { shown.lines().filter(line => not line.contains(" ")) }

// The line /dev/hub has to have these bytes.
fn expect_prompt_rows(command: Str, bytes: [u8], pauses: List<Size>) {
  (code, shown) = with Stdout, Console = Screen {},
      Stderr = ScreenStderr {},
      Disk = Line { pauses } {
    (run_main("{command} /dev/hub"), Stdout.text)
  }

  unpaused = run_on_screen("{command} /dev/hub")
  expect code == unpaused.0
  expect shown.lines().filter(line => not line.starts_with("paused")) == unpaused.1.lines()

  for pause in pauses {
    (early, some(_)) = shown.cut_text("paused at {pause}\n") else panic("it reads to the end")
    due = shown_before_the_end(command, "/dev/hub", bytes[..simple.due_size(bytes, pause)])
    expect rows_of(early) == rows_of(due)
  }
}

test "a second into any pause, the rows so far are out" (parts: List<Part>, offsets: [u16; 3])
    with Fs, Disk, FileInfo, FileControl = FakeDisk.new() {
  bytes = bytes_of(parts)
  Fs.files["/dev/hub"] = bytes
  pauses = offsets.map(offset => Size(bytes.size - offset % (bytes.size + 1)))
  expect_prompt_rows(each("unpack", "summary --every 1000"), bytes, pauses)
}

test "a line may pause at every byte, or at any one, among each kind of damage"
    with Fs, Disk, FileInfo, FileControl = FakeDisk.new() {
  good = Part.good(7, [RawSample { sensor: :light, delta: 2000, field: 9 }])
  short = Part.short(4090, three_samples)
  damage = each(Part.junk(['x']), :junk([0xff; 20]), short, :header(30), :start_of_frame(5))
  (command, bytes) = (each("unpack", "summary --every 1000"), bytes_of([good, damage, good, good]))
  Fs.files["/dev/hub"] = bytes
  expect_prompt_rows(command, bytes, List.filled_by(bytes.size + 1, at => Size(at)))
  for pause in 0..=bytes.size { expect_prompt_rows(command, bytes, [pause]) }
}

test "whichever messages are lost, the exit code says so, and the rest is written" (lost: List<u8>)
    with Fs, Disk, FileInfo, FileControl = FakeDisk.new() {
  (command, usual_code, messages) = each(
    ("unpack good", 0, 0),
    ("unpack damaged", 1, 5),
    ("summary good", 0, 0),
    ("summary damaged --every 5000", 1, 5),
    ("bench empty", 0, 0),
    ("bench junk empty junk", 1, 2),
    ("bench junk disputed", 3, 3),
  )

  save_named_sessions()
  with Unpackers = Faulty { culprit: :fast, reading: 7 } {
    whole = run_on_screen(command).1.lines().filter(line => not line.starts_with("hubbench: "))
    with Stdout, Console = Screen {}, Stderr = PatchyStderr { failing: lost } {
      code = run_main(command)
      expect Stderr.writes == messages and Stdout.text.lines() == whole
      expect code == if Stderr.has_failed { max(usual_code, 2) } else { usual_code }
    }
  }
}
