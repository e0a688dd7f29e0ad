// The windows and figures that `summary` prints.
import server/scenarios { CommandResult, run_command }
import ../fakes { Faulty }
import ../main { expect_refused, summary_heading, summary_of, with_sessions, write_parts }
import ../packer { RawSample }
import ../sessions { Part, frame_at, light_frames, mixed_frames, noise }
import ../unpackers { Unpacker, Unpackers }

test "without --every, the session is one window" with scenarios {
  stdout = summary_of([
    "0,accel_x,3,0,-258,-81.333333,10,0",
    "0,light,1,0,1000,1000.000000,1000,0",
    "0,battery,3,0,82,86.666667,90,0",
  ])

  with_sessions(() => {
    write_parts("s.hub", mixed_frames)
    expect run_command("summary s.hub") == CommandResult { stdout }
    expect run_command("summary s.hub --every 4611686018427387904") == CommandResult { stdout }
    expect run_command("summary empty") == CommandResult { stdout: summary_heading }
  })
}

test "windows begin at multiples of N, wherever frames begin or the counter wraps" with scenarios {
  stdout = summary_of([
    "0,battery,1,0,90,90.000000,90,0",
    "2048,battery,1,0,88,88.000000,88,0",
    "4096,accel_x,1,0,-258,-258.000000,-258,0",
    "4096,light,1,0,1000,1000.000000,1000,0",
    "8192,accel_x,2,0,4,7.000000,10,0",
    "8192,battery,1,0,82,82.000000,82,0",
  ])

  with_sessions(() => {
    write_parts("s.hub", mixed_frames)
    expect run_command("summary s.hub --every 2048") == CommandResult { stdout }
  })
}

test "a summary of zeros, halves, and values that are tiny, huge or not finite" with scenarios {
  stdout = summary_of([
    "0,temperature,2,0,-0,0.000000,0,0",
    "0,humidity,2,2,,,,0",
    "1000,temperature,2,1,-0.0078125,-0.007813,-0.0078125,0",
    "1000,humidity,1,0,-1.1920929e-7,0.000000,-1.1920929e-7,0",
    "2000,temperature,3,0,-49152,0.002604,49152,0",
  ])

  with_sessions(() => {
    write_parts("s.hub", [
      frame_at(16, [(18, :temperature, 0.0)], padding: 4),
      frame_at(32, [(34, :temperature, -0.0)], padding: 36),
      frame_at(48, [(50, :humidity, F32.nan())], padding: 4),
      frame_at(64, [(66, :humidity, F32.infinity())], padding: 5),
      frame_at(1008, [(1010, :temperature, -0.0078125)], padding: 32),
      frame_at(1024, [(1026, :temperature, -F32.infinity())], padding: 17),
      frame_at(1040, [(1042, :humidity, -1.1920929e-7)], padding: 2),
      frame_at(2000, [(2002, :temperature, 49152.0)], padding: 43),
      frame_at(2016, [(2018, :temperature, 0.0078125)], padding: 2),
      frame_at(2032, [(2034, :temperature, -49152.0)], padding: 6),
    ])

    expect run_command("summary s.hub --every 1000") == CommandResult { stdout }
  })
}

test "each row counts the rejections before its own last sample" with scenarios {
  stdout = summary_of([
    "0,accel_x,1,0,-258,-258.000000,-258,0",
    "0,light,1,0,1000,1000.000000,1000,0",
    "0,battery,2,0,88,89.000000,90,0",
    "5000,accel_x,2,0,4,7.000000,10,2",
    "5000,battery,1,0,82,82.000000,82,1",
  ])

  with_sessions(() => {
    frames = mixed_frames
    short = Part.short(36, [RawSample { sensor: :accel_x, delta: 4, field: 100 }])
    write_parts("s.hub", [
      frames[0],
      frames[1],
      short,
      frames[2],
      frames[3],
      noise,
      frames[4],
      :start_of_frame(4),
    ])
    stderr = run_command("unpack s.hub").stderr
    expect stderr.lines().count(line => line.contains("rejected")) == 3
    expect run_command("summary s.hub --every 5000{each("", " --plain")}")
      == CommandResult { exit_code: 1, stdout, stderr }
  })
}

test "a frame whose checksum is wrong counts only as a rejection" with scenarios {
  var flipped = frame_at(2000, [(2001, :light, 20.0)], padding: 22).bytes()
  flipped[15] ^= 1  // Its value now reads as 22.
  with_sessions(() => {
    write_parts("s.hub", [
      frame_at(0, [(5, :light, 10.0)]),
      :junk(flipped),
      frame_at(6, [(7, :light, 30.0)], padding: 15),
    ])

    expect run_command("summary s.hub") == CommandResult {
      exit_code: 1,
      stdout: summary_of(["0,light,2,0,10,20.000000,30,1"]),
      stderr: "hubbench: s.hub: rejected 39 bytes at offset 17: the frame's checksum is wrong\n",
    }
  })
}

test "the last --every counts, and only its value is checked" with scenarios {
  stdout = summary_of(["0,light,2,0,10,15.000000,20,0", "3,light,3,0,30,40.000000,50,0"])
  with_sessions(() => {
    write_parts("s.hub", light_frames)
    expect run_command("summary s.hub --every x --every 3") == CommandResult { stdout }
  })
}

test "summary uses the table-driven unpacker, unless it's given --plain" with scenarios {
  culprit = each(Unpacker.all)
  with Unpackers = Faulty { culprit, reading: 4090 } {
    with_sessions(() => {
      right = "0,accel_x,2,0,-1,-1.000000,-1,0"
      expect run_command("summary good").stdout.contains(right) == (culprit is :plain)
      expect run_command("summary good --plain").stdout.contains(right) == (culprit is :fast)
    })
  }
}

test "a wrong --every or a missing file exits with 2, and prints no summary" with scenarios {
  with_sessions(() => {
    for number in ["0", "-1", "4611686018427387905", "1.5", "x", ""] {
      expect_refused("summary good --every {number}", "--every")
    }

    expect_refused("unpack good --every 1", "--every")
    expect_refused("summary x", "x: no such file or folder")
  })
}
