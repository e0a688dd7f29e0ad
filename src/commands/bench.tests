// The reports and disagreements of `bench`.
import server/scenarios { CommandResult, run_command }
import ../fakes { Faulty, Slip }
import ../main { damage_report, with_sessions, write_parts }
import ../packer { RawSample }
import ../sessions { frame_at }
import ../unpackers { Unpacker, Unpackers }

fn bench_report(name: Str, rejections: Int) -> Text {
  """
    {name}: the unpackers agree on every frame
    frames accepted  2
    rejections       {rejections}
    samples          6
    counter wraps    4
    frames timed     2

    """
}

test "bench sums up a session, and then times both unpackers" with scenarios {
  with_sessions(() => {
    result = run_command("bench good")
    expect result.exit_code == 0 and result.stderr == ""
    expect result.stdout.starts_with(bench_report("good", rejections: 0))
    expect result.stdout.contains("\nplain ") and result.stdout.contains("\ntable ")
  })
}

test "bench has nothing to time in an empty session" with scenarios {
  with_sessions(() => {
    result = run_command("bench empty")
    expect result.exit_code == 0 and result.stdout.ends_with("frames timed     0\n")
  })
}

test "bench counts empty frames and their turns, but doesn't time them" with scenarios {
  with_sessions(() => {
    write_parts("quiet.hub", [
      frame_at(2005, []),
      frame_at(4213, []),
      frame_at(5606, [], padding: 3),
      frame_at(8289, []),
    ])

    stdout = """
      quiet.hub: the unpackers agree on every frame
      frames accepted  4
      rejections       0
      samples          0
      counter wraps    2
      frames timed     0

      """

    expect run_command("bench quiet.hub") == CommandResult { stdout }
  })
}

test "bench has nothing to time if the only frame with samples is rejected" with scenarios {
  with_sessions(() => {
    write_parts("short.hub", [
      frame_at(2005, []),
      :short(37, [RawSample { sensor: :temperature, delta: 1, field: 0 }]),
      frame_at(4213, []),
    ])

    stdout = """
      short.hub: the unpackers agree on every frame
      frames accepted  2
      rejections       1
      samples          0
      counter wraps    1
      frames timed     0

      """

    stderr = "hubbench: short.hub: rejected 17 bytes at offset 13: the frame's bits run short\n"
    expect run_command("bench short.hub") == CommandResult { exit_code: 1, stdout, stderr }
  })
}

test "bench starts each session afresh, and exits with the worst outcome" with scenarios {
  with_sessions(() => {
    result = run_command("bench damaged good")
    expect result.exit_code == 1 and result.stderr == damage_report
    expect result.stdout.starts_with(bench_report("damaged", rejections: 5))
    expect result.stdout.contains(bench_report("good", rejections: 0))

    after_missing = run_command("bench x damaged")
    expect after_missing.exit_code == 2
    expect after_missing.stderr == "hubbench: x: no such file or folder\n" + damage_report
  })
}

test "a missing session has no report, but keeps its place between the others" with scenarios {
  quiet = [frame_at(2000, [], padding: 2), frame_at(4196, [], padding: 19)]
  stdout = """
    a.hub: the unpackers agree on every frame
    frames accepted  2
    rejections       1
    samples          0
    counter wraps    1
    frames timed     0


    b.hub: the unpackers agree on every frame
    frames accepted  2
    rejections       0
    samples          0
    counter wraps    1
    frames timed     0

    """

  stderr = "hubbench: a.hub: rejected 1 byte at offset 47: no frame starts there\n"
    + "hubbench: missing.hub: no such file or folder\n"

  with_sessions(() => {
    write_parts("a.hub", [quiet[0], quiet[1], :junk(['x'])])
    write_parts("b.hub", quiet)
    expect run_command("bench a.hub missing.hub b.hub")
      == CommandResult { exit_code: 2, stdout, stderr }
  })
}

fn dispute_report(plain: Str, fast: Str) -> Text {
  "hubbench: disputed: rejected 1 byte at offset 24: no frame starts there\n"
    + "hubbench: disputed: the unpackers disagree in the frame that ends at offset 42: "
    + "the plain one gave {plain}, and the table-driven one {fast}\n"
}

test "a disagreement gives its message, no timings and exit code 3" with scenarios {
  (slip, right, wrong) = each(
    (Slip.wrong_value, "light 9 at time 8200", "light 10 at time 8200"),
    (Slip.turn_late, "light 9 at time 8200", "light 9 at time 12296"),
    (Slip.rejects, "1 sample from time 8199", "a rejection (the frame's bits run short)"),
  )

  culprit = each(Unpacker.all)
  stderr = if culprit is :fast {
    dispute_report(right, wrong)
  } else {
    dispute_report(wrong, right)
  }

  with Unpackers = Faulty { culprit, reading: 7, slip } {
    with_sessions(() => {
      expect run_command("bench disputed") == CommandResult { exit_code: 3, stderr }
    })
  }
}

test "a disagreement outranks any other outcome, and the next session still runs" with scenarios {
  with Unpackers = Faulty { culprit: :fast, reading: 7 } {
    with_sessions(() => {
      other = each("good", "damaged", "x")
      expect run_command("bench {other} disputed").exit_code == 3

      alone = run_command("bench {other}")
      expect run_command("bench disputed {other}") == CommandResult {
        exit_code: 3,
        stdout: "\n" + alone.stdout,
        stderr: dispute_report("light 9 at time 8200", "light 10 at time 8200") + alone.stderr,
      }
    })
  }
}
