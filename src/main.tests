// These tests run the real main on a simulated machine.
import cursor/low_bits
import server/scenarios {
  CommandResult, check_all_or_nothing, read_file_bytes, run_command, write_file,
}
import system { FakeEnv }
import unix { FakeProcess, Process, Stderr }
import ./fakes { Faulty, Screen, ScreenStderr, Slip }
import ./frame { Frame }
import ./packer { RawSample, pack }
import ./sessions {
  Part, bytes_of, frame_at, junk, light_frames, mixed_frames, named_sessions, timed_frames,
}
import ./simple
import ./unpackers { Unpacker, Unpackers }

const damage_report = """
  hubbench: damaged: rejected 1 byte at offset 24: no frame starts there
  hubbench: damaged: rejected 24 bytes at offset 25: the frame's bits run short
  hubbench: damaged: rejected 24 bytes at offset 49: the frame's padding isn't zero
  hubbench: damaged: rejected 20 bytes at offset 73: the frame's checksum is wrong
  hubbench: damaged: rejected 20 bytes at offset 117: the frame runs past the end of the session

  """

const two_frames_csv = """
  time,sensor,value
  4095,accel_x,-1
  4097,temperature,21.5
  8193,battery,100
  12287,accel_x,-1
  12289,temperature,21.5
  16385,battery,100

  """

fn with_sessions(scene: fn()) {
  scenarios.run(main, autostart: false, () => {
    for (name, bytes) in named_sessions() { write_file(name, bytes) }
    scene()
  })
}

fn write_parts(path: Str, parts: [Part]) { write_file(path, bytes_of(parts)) }

test "unpack prints every sample, with either unpacker" with scenarios {
  with_sessions(() => {
    expect run_command("unpack good") == CommandResult { stdout: two_frames_csv }
    expect run_command("unpack good --plain") == CommandResult { stdout: two_frames_csv }
    expect run_command("unpack empty") == CommandResult { stdout: "time,sensor,value\n" }
  })
}

test "unpack uses the table-driven unpacker, unless it's given --plain" with scenarios {
  culprit = each(Unpacker.all)
  with Unpackers = Faulty { culprit, reading: 4090 } {
    with_sessions(() => {
      expect (run_command("unpack good").stdout == two_frames_csv) == (culprit is :plain)
      expect (run_command("unpack good --plain").stdout == two_frames_csv) == (culprit is :fast)
    })
  }
}

test "unpack reports all damage, and prints only the good frames" with scenarios {
  with_sessions(() => {
    for command in ["unpack damaged", "unpack damaged --plain"] {
      expect run_command(command)
        == CommandResult { exit_code: 1, stdout: two_frames_csv, stderr: damage_report }
    }
  })
}

test "each tag has the name, width and encoding that README.md gives it" with scenarios {
  (tag, width, cells) = each(
    (0, 13, "accel_x,-4095"),
    (1, 13, "accel_y,-4095"),
    (2, 13, "accel_z,-4095"),
    (3, 19, "pressure,262145"),
    (4, 11, "light,1025"),
    (5, 7, "battery,65"),
    (6, 16, "temperature,-5.9604645e-8"),
    (7, 16, "humidity,-5.9604645e-8"),
  )

  // Two samples with a delta of 1, whose values have just their lowest and highest bits set.
  var bits = low_bits.Writer.new()
  for _ in 0..2 {
    bits.put(tag, 3)
    bits.put(1, 12)
    bits.put((1 << (width - 1)) + 1, width)
  }

  session = recording.encode(Frame { count: 2, reading: 0, payload: bits.finish() })
  with_sessions(() => {
    write_file("pair", session)
    expect run_command("unpack pair")
      == CommandResult { stdout: "time,sensor,value\n1,{cells}\n2,{cells}\n" }
  })
}

test "unpack prints a 16-bit float that isn't a finite number" with scenarios {
  with_sessions(() => {
    odd = [0x7c00, 0xfc00, 0x7e00].map(bits => RawSample {
      sensor: :humidity,
      delta: 1,
      field: i32(bits),
    })

    write_file("odd", recording.encode(pack(0, odd)))
    expect run_command("unpack odd").stdout
      == "time,sensor,value\n1,humidity,Infinity\n2,humidity,-Infinity\n3,humidity,NaN\n"
  })
}

test "unpack keeps the sign of a 16-bit float's zero, with either unpacker" with scenarios {
  with_sessions(() => {
    write_parts("zeros.hub", [
      frame_at(135, [(136, :temperature, -0.0), (138, :temperature, 0.0)]),
      frame_at(161, [(164, :humidity, -0.0)]),
      frame_at(225, [(229, :humidity, 0.0)]),
    ])

    stdout = """
      time,sensor,value
      136,temperature,-0
      138,temperature,0
      164,humidity,-0
      229,humidity,0

      """

    expect run_command("unpack zeros.hub") == CommandResult { stdout }
    expect run_command("unpack zeros.hub --plain") == CommandResult { stdout }
  })
}

test "-0 has a sign, but an integer's 0 and a NaN whose sign bit is set don't" with scenarios {
  with_sessions(() => {
    write_parts("signs.hub", [
      :good(35, [RawSample { sensor: :temperature, delta: 1, field: 0xfe00 }]),  // a NaN
      frame_at(103, [(104, :temperature, -F32.infinity())]),
      frame_at(292, [(293, :temperature, -1.0)]),
      frame_at(359, [(360, :temperature, -1.1920929e-7)]),
      frame_at(421, [(422, :accel_x, 0.0)]),
      frame_at(518, [(519, :light, 0.0)]),
      frame_at(610, [(611, :temperature, -0.0)]),
    ])

    stdout = """
      time,sensor,value
      36,temperature,NaN
      104,temperature,-Infinity
      293,temperature,-1
      360,temperature,-1.1920929e-7
      422,accel_x,0
      519,light,0
      611,temperature,-0

      """

    expect run_command("unpack signs.hub") == CommandResult { stdout }
  })
}

test "a repeated frame is accepted again, a turn later" with scenarios {
  with_sessions(() => {
    frame = frame_at(1011, [(1016, :temperature, -0.0)])
    write_parts("twice.hub", [frame, frame])
    expect run_command("unpack twice.hub")
      == CommandResult { stdout: "time,sensor,value\n1016,temperature,-0\n5112,temperature,-0\n" }
  })
}

test "a quiet hub's turns count only if its empty frames are less than a turn apart"
    with scenarios {
  (at_wrap, mid_turn) = (Part.good(0, []), Part.padded(1024, [], 14))
  with_sessions(() => {
    write_parts("quiet.hub", [
      frame_at(0, [(100, :battery, 10.0)], padding: 61),
      at_wrap,
      at_wrap,
      at_wrap,
      frame_at(4096, [(4196, :battery, 20.0)], padding: 53),
      mid_turn,
      at_wrap,
      mid_turn,
      at_wrap,
      mid_turn,
      at_wrap,
      frame_at(16_384, [(16_484, :battery, 30.0)]),
    ])

    stdout = "time,sensor,value\n100,battery,10\n4196,battery,20\n16484,battery,30\n"
    expect run_command("unpack quiet.hub") == CommandResult { stdout }
  })
}

test "where two frames would share a byte, the earlier one keeps it" with scenarios {
  with_sessions(() => {
    write_parts("shared.hub", [
      // This one has lost its last byte, an H, which is also the next one's first.
      :junk(copy frame_at(34, [(35, :temperature, -0.00048828125)]).bytes()[..16]),
      frame_at(321, [(323, :battery, 80.0)]),
      frame_at(610, [(611, :temperature, -0.0)]),
    ])

    expect run_command("unpack shared.hub") == CommandResult {
      exit_code: 1,
      stdout: "time,sensor,value\n35,temperature,-0.00048828125\n611,temperature,-0\n",
      stderr: "hubbench: shared.hub: rejected 15 bytes at offset 17: no frame starts there\n",
    }
  })
}

const noise = Part.junk(copy "noise".bytes)

test "unpack prints just the chosen rows, and reports damage beyond them" with scenarios {
  with_sessions(() => {
    write_parts("s.hub", mixed_frames + [noise])
    choice = "--sensor accel_x --sensor battery --from 2048 --to 8230"
    expect run_command("unpack s.hub {choice}{each("", " --plain")}") == CommandResult {
      exit_code: 1,
      stdout: "time,sensor,value\n2048,battery,88\n4100,accel_x,-258\n8208,battery,82\n",
      stderr: "hubbench: s.hub: rejected 5 bytes at offset 165: no frame starts there\n",
    }
  })
}

test "a sample has to meet every option, in any order and however often" with scenarios {
  (options, rows) = each(
    ("--sensor battery", "8193,battery,100\n16385,battery,100\n"),
    ("--from 12289", "12289,temperature,21.5\n16385,battery,100\n"),
    ("--to 4097", "4095,accel_x,-1\n"),
    (
      "--sensor battery --to 12287 --sensor accel_x --sensor battery",
      "4095,accel_x,-1\n8193,battery,100\n",
    ),
    ("--from 8193 --from 0 --to 8194 --to 4611686018427387904", "8193,battery,100\n"),
    ("--sensor light", ""),
    ("--from 4095 --to 4095", ""),
    ("--to 0", ""),
    ("--from 4611686018427387904", ""),
  )

  with_sessions(() => {
    expect run_command("unpack damaged {options}")
      == CommandResult { exit_code: 1, stdout: "time,sensor,value\n" + rows, stderr: damage_report }
  })
}

fn expect_refused(command: Str, option: Str) {
  result = run_command(command)
  expect result.exit_code == 2 and result.stdout == "" and result.stderr.contains(option)
}

test "a wrong choice exits with 2, names its option and prints nothing" with scenarios {
  command = each("unpack", "summary")
  with_sessions(() => {
    write_parts("s.hub", mixed_frames)
    expect_refused("{command} s.hub --from 4097 --to 4096", "--from")
    expect_refused("{command} s.hub --from 9 --from 1 --to 5 --to 20", "--from")
    for name in ["wind", "accel-x", "Light", "4", "light,battery"] {
      expect_refused("{command} s.hub --sensor {name}", "--sensor")
    }

    for number in ["-1", "4611686018427387905", "99999999999999999999", "1.5", "1e3", "x", ""] {
      for option in ["--from", "--to"] {
        expect_refused("{command} s.hub {option} {number}", option)
      }
    }
  })
}

pub const summary_heading = "start,sensor,count,nonfinite,min,mean,max,rejections\n"

fn summary_of(rows: [Str]) -> Text { summary_heading + rows.map(row => "{row}\n").join("") }

test "without --every, the session is one window" with scenarios {
  stdout = summary_of([
    "0,accel_x,3,0,-258,-81.333333,10,0",
    "0,light,1,0,1000,1000.000000,1000,0",
    "0,battery,3,0,82,86.666667,90,0",
  ])

  with_sessions(() => {
    write_parts("s.hub", mixed_frames)
    expect run_command("summary s.hub") == CommandResult { stdout }
    expect run_command("summary s.hub --every 4611686018427387904") == CommandResult { stdout }
    expect run_command("summary empty") == CommandResult { stdout: summary_heading }
  })
}

test "windows begin at multiples of N, wherever frames begin or the counter wraps" with scenarios {
  stdout = summary_of([
    "0,battery,1,0,90,90.000000,90,0",
    "2048,battery,1,0,88,88.000000,88,0",
    "4096,accel_x,1,0,-258,-258.000000,-258,0",
    "4096,light,1,0,1000,1000.000000,1000,0",
    "8192,accel_x,2,0,4,7.000000,10,0",
    "8192,battery,1,0,82,82.000000,82,0",
  ])

  with_sessions(() => {
    write_parts("s.hub", mixed_frames)
    expect run_command("summary s.hub --every 2048") == CommandResult { stdout }
  })
}

test "a summary of zeros, halves, and values that are tiny, huge or not finite" with scenarios {
  stdout = summary_of([
    "0,temperature,2,0,-0,0.000000,0,0",
    "0,humidity,2,2,,,,0",
    "1000,temperature,2,1,-0.0078125,-0.007813,-0.0078125,0",
    "1000,humidity,1,0,-1.1920929e-7,0.000000,-1.1920929e-7,0",
    "2000,temperature,3,0,-49152,0.002604,49152,0",
  ])

  with_sessions(() => {
    write_parts("s.hub", [
      frame_at(16, [(18, :temperature, 0.0)], padding: 4),
      frame_at(32, [(34, :temperature, -0.0)], padding: 36),
      frame_at(48, [(50, :humidity, F32.nan())], padding: 4),
      frame_at(64, [(66, :humidity, F32.infinity())], padding: 5),
      frame_at(1008, [(1010, :temperature, -0.0078125)], padding: 32),
      frame_at(1024, [(1026, :temperature, -F32.infinity())], padding: 17),
      frame_at(1040, [(1042, :humidity, -1.1920929e-7)], padding: 2),
      frame_at(2000, [(2002, :temperature, 49152.0)], padding: 43),
      frame_at(2016, [(2018, :temperature, 0.0078125)], padding: 2),
      frame_at(2032, [(2034, :temperature, -49152.0)], padding: 6),
    ])

    expect run_command("summary s.hub --every 1000") == CommandResult { stdout }
  })
}

test "each row counts the rejections before its own last sample" with scenarios {
  stdout = summary_of([
    "0,accel_x,1,0,-258,-258.000000,-258,0",
    "0,light,1,0,1000,1000.000000,1000,0",
    "0,battery,2,0,88,89.000000,90,0",
    "5000,accel_x,2,0,4,7.000000,10,2",
    "5000,battery,1,0,82,82.000000,82,1",
  ])

  with_sessions(() => {
    frames = mixed_frames
    short = Part.short(36, [RawSample { sensor: :accel_x, delta: 4, field: 100 }])
    write_parts("s.hub", [
      frames[0],
      frames[1],
      short,
      frames[2],
      frames[3],
      noise,
      frames[4],
      :start_of_frame(4),
    ])
    stderr = run_command("unpack s.hub").stderr
    expect stderr.lines().count(line => line.contains("rejected")) == 3
    expect run_command("summary s.hub --every 5000{each("", " --plain")}")
      == CommandResult { exit_code: 1, stdout, stderr }
  })
}

test "a summary covers just the chosen samples, and its windows don't move" with scenarios {
  stdout = summary_of([
    "0,accel_x,1,0,-258,-258.000000,-258,0",
    "0,battery,1,0,88,88.000000,88,0",
    "5000,accel_x,1,0,10,10.000000,10,0",
    "5000,battery,1,0,82,82.000000,82,0",
  ])

  with_sessions(() => {
    write_parts("s.hub", mixed_frames)
    choice = "--sensor battery --sensor accel_x --sensor battery --from 2048 --to 8250"
    expect run_command("summary s.hub --every 5000 {choice}") == CommandResult { stdout }
    expect run_command("summary s.hub --from 4096 --to 4096")
      == CommandResult { stdout: summary_heading }
    expect run_command("summary damaged --to 1")
      == CommandResult { exit_code: 1, stdout: summary_heading, stderr: damage_report }
  })
}

test "summary uses the table-driven unpacker, unless it's given --plain" with scenarios {
  culprit = each(Unpacker.all)
  with Unpackers = Faulty { culprit, reading: 4090 } {
    with_sessions(() => {
      right = "0,accel_x,2,0,-1,-1.000000,-1,0"
      expect run_command("summary good").stdout.contains(right) == (culprit is :plain)
      expect run_command("summary good --plain").stdout.contains(right) == (culprit is :fast)
    })
  }
}

test "a wrong --every or a missing file exits with 2, and prints no summary" with scenarios {
  with_sessions(() => {
    for number in ["0", "-1", "4611686018427387905", "1.5", "x", ""] {
      expect_refused("summary good --every {number}", "--every")
    }

    expect_refused("unpack good --every 1", "--every")
    expect_refused("summary x", "x: no such file or folder")
  })
}

test "with --hz, unpack's times are in seconds" with scenarios {
  stdout = """
    time,sensor,value
    0.005000,light,40
    0.256000,battery,90
    1.000000,temperature,25.5
    4.100000,light,44
    4.101000,accel_x,12
    10.000000,light,50

    """

  with_sessions(() => {
    write_parts("s.hub", timed_frames)
    expect run_command("unpack s.hub --hz 1000") == CommandResult { stdout }
  })
}

test "seconds are rounded to six places, with halves going up" with scenarios {
  stdout = """
    time,sensor,value
    0.000031,light,2
    0.007813,light,4
    0.023438,light,6
    0.125000,battery,88
    0.250000,light,4
    0.375000,light,6
    0.500000,light,8
    0.625000,light,10
    0.750000,light,12
    0.875000,light,14
    1.000000,light,16
    1.000031,light,18

    """

  with_sessions(() => {
    write_parts("s.hub", [
      frame_at(0, [(1, :light, 2.0)], padding: 4),
      frame_at(17, [(256, :light, 4.0)], padding: 33),
      frame_at(256, [(768, :light, 6.0)], padding: 12),
      frame_at(768, [(4096, :battery, 88.0)], padding: 12),
      frame_at(4096, [(8192, :light, 4.0)], padding: 39),
      frame_at(8192, [(12288, :light, 6.0)], padding: 24),
      frame_at(12288, [(16384, :light, 8.0)], padding: 10),
      frame_at(16384, [(20480, :light, 10.0)]),
      frame_at(20480, [(24576, :light, 12.0)], padding: 18),
      frame_at(24576, [(28672, :light, 14.0)], padding: 19),
      frame_at(28672, [(32768, :light, 16.0)], padding: 7),
      frame_at(32768, [(32769, :light, 18.0)], padding: 4),
    ])

    expect run_command("unpack s.hub --hz 32768") == CommandResult { stdout }
  })
}

test "the last --hz counts, and --from and --to are still in ticks" with scenarios {
  with_sessions(() => {
    write_parts("s.hub", timed_frames)
    expect run_command("unpack s.hub --hz 1000 --hz 3 --plain --sensor light --from 6 --to 10001")
      == CommandResult { stdout: "time,sensor,value\n1366.666667,light,44\n3333.333333,light,50\n" }
  })
}

test "with --hz, windows start in seconds, and --every is still in ticks" with scenarios {
  stdout = summary_of([
    "0.000000,light,1,0,40,40.000000,40,0",
    "0.000000,battery,1,0,90,90.000000,90,0",
    "0.000000,temperature,1,0,25.5,25.500000,25.5,0",
    "0.122070,accel_x,1,0,12,12.000000,12,0",
    "0.122070,light,1,0,44,44.000000,44,0",
    "0.244141,light,1,0,50,50.000000,50,0",
  ])

  with_sessions(() => {
    write_parts("s.hub", timed_frames)
    expect run_command("summary s.hub --every 4000 --hz 32768") == CommandResult { stdout }
    expect run_command("summary s.hub --hz 1 --sensor light")
      == CommandResult { stdout: summary_of(["0.000000,light,3,0,40,44.666667,50,0"]) }
  })
}

test "--hz leaves rejections and exit codes as they are" with scenarios {
  stdout = """
    time,sensor,value
    5.000000,light,40
    256.000000,battery,90
    1000.000000,temperature,25.5
    4100.000000,light,44
    4101.000000,accel_x,12
    10000.000000,light,50

    """

  stderr = "hubbench: s.hub: rejected 4 bytes at offset 38: no frame starts there\n"
  with_sessions(() => {
    write_parts("s.hub", [timed_frames[0], junk] + timed_frames[1..])
    expect run_command("unpack s.hub --hz 1") == CommandResult { exit_code: 1, stdout, stderr }

    summarized = run_command("summary s.hub --hz 1")
    expect summarized.exit_code == 1 and summarized.stderr == stderr
  })
}

test "times get more places only where six could make two of them the same" with scenarios {
  (command, times) = each(
    ("unpack --hz 1000000", ["0.004100", "0.004101"]),
    ("unpack --hz 10000000", ["0.0004100", "0.0004101"]),
    ("unpack --hz 100000000", ["0.00004100", "0.00004101"]),
    ("summary --hz 100000000 --every 1", ["0.00004100", "0.00004101"]),
    ("summary --hz 100000000 --every 10", ["0.0000410", "0.0000410"]),
    ("summary --hz 100000000 --every 100", ["0.000041", "0.000041"]),
    ("summary --hz 100000000", ["0.000000", "0.000000"]),
  )

  with_sessions(() => {
    write_parts("s.hub", timed_frames)
    rows = run_command("{command} s.hub --from 4100 --to 4102").stdout
    expect rows.lines()[1..].map(row => row.cut(',').0) == times
  })
}

test "the places change just above 1 MHz and 10 MHz, or a window that's as short" with scenarios {
  (hz, summary_hz, zeros, last) = each(
    (1_000_000, 2_000_000, "0.00000", ""),
    (1_000_001, 2_000_001, "0.00000", "0"),
    (10_000_001, 20_000_001, "0.000000", "0"),
  )

  with_sessions(() => {
    write_parts("s.hub", light_frames)
    rows = [1, 2, 3, 4, 5].map(n => "{zeros}{n}{last},light,{10 * n}\n").join("")
    expect run_command("unpack s.hub --hz {hz}")
      == CommandResult { stdout: "time,sensor,value\n" + rows }

    stdout = summary_of([
      "{zeros}0{last},light,1,0,10,10.000000,10,0",
      "{zeros}1{last},light,2,0,20,25.000000,30,0",
      "{zeros}2{last},light,2,0,40,45.000000,50,0",
    ])

    expect run_command("summary s.hub --every 2 --hz {summary_hz}") == CommandResult { stdout }
  })
}

test "a wrong --hz exits with 2, names its option and prints nothing" with scenarios {
  command = each("unpack", "summary")
  with_sessions(() => {
    write_parts("s.hub", timed_frames[..1])
    for number in ["0", "100000001", "-1", "99999999999999999999", "1.5", "1e3", "x", ""] {
      expect_refused("{command} s.hub --hz {number}", "--hz")
    }

    expect_refused("bench s.hub --hz 1", "--hz")
    expect_refused("generate -o made --hz 1", "--hz")
  })
}

fn bench_report(name: Str, rejections: Int) -> Text {
  """
    {name}: the unpackers agree on every frame
    frames accepted  2
    rejections       {rejections}
    samples          6
    counter wraps    4
    frames timed     2

    """
}

test "bench sums up a session, and then times both unpackers" with scenarios {
  with_sessions(() => {
    result = run_command("bench good")
    expect result.exit_code == 0 and result.stderr == ""
    expect result.stdout.starts_with(bench_report("good", rejections: 0))
    expect result.stdout.contains("\nplain ") and result.stdout.contains("\ntable ")
  })
}

test "bench has nothing to time in an empty session" with scenarios {
  with_sessions(() => {
    result = run_command("bench empty")
    expect result.exit_code == 0 and result.stdout.ends_with("frames timed     0\n")
  })
}

test "bench counts empty frames and their turns, but doesn't time them" with scenarios {
  with_sessions(() => {
    write_parts("quiet.hub", [
      frame_at(2005, []),
      frame_at(4213, []),
      frame_at(5606, [], padding: 3),
      frame_at(8289, []),
    ])

    stdout = """
      quiet.hub: the unpackers agree on every frame
      frames accepted  4
      rejections       0
      samples          0
      counter wraps    2
      frames timed     0

      """

    expect run_command("bench quiet.hub") == CommandResult { stdout }
  })
}

test "bench has nothing to time if the only frame with samples is rejected" with scenarios {
  with_sessions(() => {
    write_parts("short.hub", [
      frame_at(2005, []),
      :short(37, [RawSample { sensor: :temperature, delta: 1, field: 0 }]),
      frame_at(4213, []),
    ])

    stdout = """
      short.hub: the unpackers agree on every frame
      frames accepted  2
      rejections       1
      samples          0
      counter wraps    1
      frames timed     0

      """

    stderr = "hubbench: short.hub: rejected 17 bytes at offset 13: the frame's bits run short\n"
    expect run_command("bench short.hub") == CommandResult { exit_code: 1, stdout, stderr }
  })
}

test "bench starts each session afresh, and exits with the worst outcome" with scenarios {
  with_sessions(() => {
    result = run_command("bench damaged good")
    expect result.exit_code == 1 and result.stderr == damage_report
    expect result.stdout.starts_with(bench_report("damaged", rejections: 5))
    expect result.stdout.contains(bench_report("good", rejections: 0))

    after_missing = run_command("bench x damaged")
    expect after_missing.exit_code == 2
    expect after_missing.stderr == "hubbench: x: no such file or folder\n" + damage_report
  })
}

fn dispute_report(plain: Str, fast: Str) -> Text {
  "hubbench: disputed: rejected 1 byte at offset 24: no frame starts there\n"
    + "hubbench: disputed: the unpackers disagree in the frame that ends at offset 42: "
    + "the plain one gave {plain}, and the table-driven one {fast}\n"
}

test "a disagreement gives its message, no timings and exit code 3" with scenarios {
  (slip, right, wrong) = each(
    (Slip.wrong_value, "light 9 at time 8200", "light 10 at time 8200"),
    (Slip.turn_late, "light 9 at time 8200", "light 9 at time 12296"),
    (Slip.rejects, "1 sample from time 8199", "a rejection (the frame's bits run short)"),
  )

  culprit = each(Unpacker.all)
  stderr = if culprit is :fast {
    dispute_report(right, wrong)
  } else {
    dispute_report(wrong, right)
  }

  with Unpackers = Faulty { culprit, reading: 7, slip } {
    with_sessions(() => {
      expect run_command("bench disputed") == CommandResult { exit_code: 3, stderr }
    })
  }
}

test "a disagreement outranks any other outcome, and the next session still runs" with scenarios {
  with Unpackers = Faulty { culprit: :fast, reading: 7 } {
    with_sessions(() => {
      other = each("good", "damaged", "x")
      expect run_command("bench {other} disputed").exit_code == 3

      alone = run_command("bench {other}")
      expect run_command("bench disputed {other}") == CommandResult {
        exit_code: 3,
        stdout: "\n" + alone.stdout,
        stderr: dispute_report("light 9 at time 8200", "light 10 at time 8200") + alone.stderr,
      }
    })
  }
}

test "generate writes a clean session, which depends only on its seed" with scenarios {
  with_sessions(() => {
    for arguments in ["-o a --seed 5", "-o b --seed 5", "-o c --seed 6"] {
      expect run_command("generate --frames 3 {arguments}") == CommandResult {}
    }

    expect read_file_bytes("a") == read_file_bytes("b")
    expect read_file_bytes("a") != read_file_bytes("c")
    expect run_command("unpack a") == run_command("unpack a --plain")
    expect run_command("unpack a").exit_code == 0
  })
}

test "generate replaces its file whole or not at all" with scenarios {
  with_sessions(() => check_all_or_nothing("generate --frames 3 -o good"))
}

test "a missing file or a wrong command line exits with 2" with scenarios {
  with_sessions(() => {
    expect run_command("unpack x")
      == CommandResult { exit_code: 2, stderr: "hubbench: x: no such file or folder\n" }
    expect run_command("unpack").exit_code == 2
    expect run_command("bench").exit_code == 2
    expect run_command("--help").stdout.contains("usage")
  })
}

pub fn run_main(command: Str) -> u8 {
  arguments: List<Text> = command.words().map(word => "{word}")
  with Env = FakeEnv { arguments }, Process = FakeProcess.new() { main() }
}

// Returns the exit code, and all that it showed.
pub fn run_on_screen(command: Str) -> (u8, Text) {
  with Stdout, Console = Screen {}, Stderr = ScreenStderr {} { (run_main(command), Stdout.text) }
}

// What a command shows for a file of these bytes, less the rows of a summary's open window.
pub fn shown_before_the_end(command: Str, name: Str, bytes: [u8]) -> Text {
  io.save("whole", bytes)
  var lines =
    run_on_screen("{command} whole").1.replace("whole:", "{name}:").lines().map(line => "{line}\n")
  if command.strip_prefix("summary --every ")?.to_int() is some(every) {
    open_start = (simple.end_time(bytes) + 1) / every * every
    lines.retain(line => not line.starts_with("{open_start},"))
  }

  lines.join("")
}
