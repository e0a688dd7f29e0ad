// The rows and rejections that `unpack` prints.
import cursor/low_bits
import server/scenarios { CommandResult, run_command, write_file }
import ../fakes { Faulty }
import ../frame { Frame }
import ../main { damage_report, with_sessions, write_parts }
import ../packer { RawSample, pack }
import ../recording
import ../sessions { Part, encode_padded, frame_at }
import ../unpackers { Unpacker, Unpackers }

const two_frames_csv = """
  time,sensor,value
  4095,accel_x,-1
  4097,temperature,21.5
  8193,battery,100
  12287,accel_x,-1
  12289,temperature,21.5
  16385,battery,100

  """

test "unpack prints every sample, with either unpacker" with scenarios {
  with_sessions(() => {
    expect run_command("unpack good") == CommandResult { stdout: two_frames_csv }
    expect run_command("unpack good --plain") == CommandResult { stdout: two_frames_csv }
    expect run_command("unpack empty") == CommandResult { stdout: "time,sensor,value\n" }
  })
}

test "unpack uses the table-driven unpacker, unless it's given --plain" with scenarios {
  culprit = each(Unpacker.all)
  with Unpackers = Faulty { culprit, reading: 4090 } {
    with_sessions(() => {
      expect (run_command("unpack good").stdout == two_frames_csv) == (culprit is :plain)
      expect (run_command("unpack good --plain").stdout == two_frames_csv) == (culprit is :fast)
    })
  }
}

test "unpack reports all damage, and prints only the good frames" with scenarios {
  with_sessions(() => {
    for command in ["unpack damaged", "unpack damaged --plain"] {
      expect run_command(command)
        == CommandResult { exit_code: 1, stdout: two_frames_csv, stderr: damage_report }
    }
  })
}

test "each tag has the name, width and encoding that README.md gives it" with scenarios {
  (tag, width, cells) = each(
    (0, 13, "accel_x,-4095"),
    (1, 13, "accel_y,-4095"),
    (2, 13, "accel_z,-4095"),
    (3, 19, "pressure,262145"),
    (4, 11, "light,1025"),
    (5, 7, "battery,65"),
    (6, 16, "temperature,-5.9604645e-8"),
    (7, 16, "humidity,-5.9604645e-8"),
  )

  // Two samples with a delta of 1, whose values have just their lowest and highest bits set.
  var bits = low_bits.Writer.new()
  for _ in 0..2 {
    bits.put(tag, 3)
    bits.put(1, 12)
    bits.put((1 << (width - 1)) + 1, width)
  }

  session = recording.encode(Frame { count: 2, reading: 0, payload: bits.finish() })
  with_sessions(() => {
    write_file("pair", session)
    expect run_command("unpack pair")
      == CommandResult { stdout: "time,sensor,value\n1,{cells}\n2,{cells}\n" }
  })
}

test "unpack prints signed and wide integers as they were recorded" with scenarios {
  stdout = """
    time,sensor,value
    1,accel_y,-4096
    2,accel_z,3838
    3,accel_y,-258
    4,pressure,458494
    5,pressure,0
    4101,pressure,262144

    """

  with_sessions(() => {
    write_parts("s.hub", [
      frame_at(0, [(1, :accel_y, -4096.0)], padding: 11),
      frame_at(1, [(2, :accel_z, 3838.0)], padding: 2),
      frame_at(2, [(3, :accel_y, -258.0)], padding: 43),
      frame_at(3, [(4, :pressure, 458_494.0)], padding: 7),
      frame_at(4, [(5, :pressure, 0.0)], padding: 45),
      frame_at(5, [(4101, :pressure, 262_144.0)], padding: 48),
    ])

    expect run_command("unpack s.hub") == CommandResult { stdout }
  })
}

test "a frame with one bit set in its padding gives no row, and doesn't move the clock"
    with scenarios {
  rejected = pack(2000, [RawSample { sensor: :light, delta: 1, field: 20 }])
  with_sessions(() => {
    write_parts("s.hub", [
      frame_at(0, [(5, :light, 10.0)]),
      :junk(encode_padded(rejected, [0, 1])),
      frame_at(6, [(7, :light, 30.0)], padding: 15),
    ])

    expect run_command("unpack s.hub") == CommandResult {
      exit_code: 1,
      stdout: "time,sensor,value\n5,light,10\n7,light,30\n",
      stderr: "hubbench: s.hub: rejected 19 bytes at offset 17: the frame's padding isn't zero\n",
    }
  })
}

test "unpack prints a 16-bit float that isn't a finite number" with scenarios {
  with_sessions(() => {
    odd = [0x7c00, 0xfc00, 0x7e00].map(bits => RawSample {
      sensor: :humidity,
      delta: 1,
      field: i32(bits),
    })

    write_file("odd", recording.encode(pack(0, odd)))
    expect run_command("unpack odd").stdout
      == "time,sensor,value\n1,humidity,Infinity\n2,humidity,-Infinity\n3,humidity,NaN\n"
  })
}

test "unpack keeps the sign of a 16-bit float's zero, with either unpacker" with scenarios {
  with_sessions(() => {
    write_parts("zeros.hub", [
      frame_at(135, [(136, :temperature, -0.0), (138, :temperature, 0.0)]),
      frame_at(161, [(164, :humidity, -0.0)]),
      frame_at(225, [(229, :humidity, 0.0)]),
    ])

    stdout = """
      time,sensor,value
      136,temperature,-0
      138,temperature,0
      164,humidity,-0
      229,humidity,0

      """

    expect run_command("unpack zeros.hub") == CommandResult { stdout }
    expect run_command("unpack zeros.hub --plain") == CommandResult { stdout }
  })
}

test "-0 has a sign, but an integer's 0 and a NaN whose sign bit is set don't" with scenarios {
  with_sessions(() => {
    write_parts("signs.hub", [
      :good(35, [RawSample { sensor: :temperature, delta: 1, field: 0xfe00 }]),  // a NaN
      frame_at(103, [(104, :temperature, -F32.infinity())]),
      frame_at(292, [(293, :temperature, -1.0)]),
      frame_at(359, [(360, :temperature, -1.1920929e-7)]),
      frame_at(421, [(422, :accel_x, 0.0)]),
      frame_at(518, [(519, :light, 0.0)]),
      frame_at(610, [(611, :temperature, -0.0)]),
    ])

    stdout = """
      time,sensor,value
      36,temperature,NaN
      104,temperature,-Infinity
      293,temperature,-1
      360,temperature,-1.1920929e-7
      422,accel_x,0
      519,light,0
      611,temperature,-0

      """

    expect run_command("unpack signs.hub") == CommandResult { stdout }
  })
}

test "a repeated frame is accepted again, a turn later" with scenarios {
  with_sessions(() => {
    frame = frame_at(1011, [(1016, :temperature, -0.0)])
    write_parts("twice.hub", [frame, frame])
    expect run_command("unpack twice.hub")
      == CommandResult { stdout: "time,sensor,value\n1016,temperature,-0\n5112,temperature,-0\n" }
  })
}

test "a quiet hub's turns count only if its empty frames are less than a turn apart"
    with scenarios {
  (at_wrap, mid_turn) = (Part.good(0, []), Part.padded(1024, [], 14))
  with_sessions(() => {
    write_parts("quiet.hub", [
      frame_at(0, [(100, :battery, 10.0)], padding: 61),
      at_wrap,
      at_wrap,
      at_wrap,
      frame_at(4096, [(4196, :battery, 20.0)], padding: 53),
      mid_turn,
      at_wrap,
      mid_turn,
      at_wrap,
      mid_turn,
      at_wrap,
      frame_at(16_384, [(16_484, :battery, 30.0)]),
    ])

    stdout = "time,sensor,value\n100,battery,10\n4196,battery,20\n16484,battery,30\n"
    expect run_command("unpack quiet.hub") == CommandResult { stdout }
  })
}

test "where two frames would share a byte, the earlier one keeps it" with scenarios {
  with_sessions(() => {
    write_parts("shared.hub", [
      // This one has lost its last byte, an H, which is also the next one's first.
      :junk(copy frame_at(34, [(35, :temperature, -0.00048828125)]).bytes()[..16]),
      frame_at(321, [(323, :battery, 80.0)]),
      frame_at(610, [(611, :temperature, -0.0)]),
    ])

    expect run_command("unpack shared.hub") == CommandResult {
      exit_code: 1,
      stdout: "time,sensor,value\n35,temperature,-0.00048828125\n611,temperature,-0\n",
      stderr: "hubbench: shared.hub: rejected 15 bytes at offset 17: no frame starts there\n",
    }
  })
}
