import system { FakeDisk }
import ./counter { Ticks }
import ./frame { list_of }
import ./packer { RawSample, pack }
import ./sessions { Part, save_session }
import ./simple

with Fs, Disk, FileInfo, FileControl = FakeDisk.new()

fn lines_of(batch: Batch) -> Text {
  var lines = ""
  for entry in batch.entries {
    if entry.rejection() is some(rejection) {
      lines.add("rejected {rejection.size} at {rejection.offset}\n")
    }

    if entry.content is :unpacked(_, :accepted(samples)) {
      lines.add(simple.csv_rows(list_of(samples)))
    }
  }

  lines
}

fn unpack_file(unpacker: Unpacker, batch_size: Size) -> Text {
  fold(
    Feed.open("session"),
    unpacker,
    "",
    (take batch) => lines_of(batch),
    (edit all, take lines) => all.add(lines),
    batch_size,
  )
}

test "any session, in batches of any size" (parts: List<Part>, unpacker: Unpacker, size: u8) {
  bytes = save_session(parts)
  expect unpack_file(unpacker, Int(size) + 1) == simple.unpack_session(bytes)
}

// The counter wraps between frames, stands still, and is passed over by frames that are rejected.
fn save_session_of_wraps() -> List<u8> {
  light = RawSample { sensor: :light, delta: 0, field: 9 }
  save_session([
    :short(9, []),
    :good(4095, [light]),
    :good(4095, []),
    :bad_padding(7, []),
    :junk([1, 2, 3]),
    :good(4095, [light, light]),
    :good(0, []),
    :short(3000, []),
    :good(5, [light]),
    :good(4, [light]),
  ])
}

test "a batch may end after any piece" {
  bytes = save_session_of_wraps()
  expect unpack_file(:fast, each(1..150)) == simple.unpack_session(bytes)
}

test "the cores may take their turns in any order" {
  expected = simple.unpack_session(save_session_of_wraps())
  simulate(only: [], () => { expect unpack_file(:fast, 1) == expected })
}

test "each batch knows how many rejections came before it" {
  _ = save_session_of_wraps()
  batch_size = each(1, 30)
  simulate(only: [], () => {
    total = fold(
      Feed.open("session"),
      :fast,
      0,
      (take batch) => batch,
      (edit rejections, take batch) => {
        expect batch.earlier_rejections == rejections
        rejections += batch.entries.count(entry => entry.rejection() is not none)
      },
      batch_size,
    )

    expect total == 4
  })
}

test "a stream that's busy still fills its batches" {
  frame = Part.good(0, []).bytes()
  Fs.files["/dev/hub"] = List.filled(10_000, frame).join([])
  sizes = fold(
    Feed.open("/dev/hub"),
    :fast,
    List<Size>(),
    (take batch) => batch.entries.size,
    (edit all, take size) => all.push(size),
  )

  expect sizes.sum() == 10_000 and sizes.size < 10
}

data Stop {}

test "a failure ends the fold, though later batches are waiting for the clock" {
  _ = save_session_of_wraps()
  simulate(only: [], () => {
    expect fold(
      Feed.open("session"),
      :fast,
      0,
      (take _) => 0,
      (edit _, take _) => fail Stop {},
      1,
    ) fails Stop {}
  })
}

// Its one frame begins at `reading`, and lasts for 4,993 ticks.
fn draft_from(reading: Ticks) -> Draft {
  frame = pack(reading, [0, 897].map(delta => RawSample { sensor: :light, delta, field: 9 }))
  Draft.of([Piece { offset: 0, size: 20, content: :intact(frame) }], :fast)
}

fn Relay.times(edit self, number: Size, draft: Draft) -> (Int, Int)? {
  var offered: Draft? = draft
  batch = @advance(number, edit offered)
  expect (offered is none) == (batch is not none)
  batch.map(placed => (placed.earliest, placed.end))
}

test "a batch that asks for the clock too early is refused, and doesn't move it" {
  var relay = Relay {}
  expect relay.times(1, draft_from(5)) is none
  expect relay.times(0, draft_from(7)) == (0, 5000)
  expect relay.times(1, draft_from(5)) == (5000, 13_190)
  expect relay.times(2, Draft.of([], :fast)) == (13_190, 13_190)
  expect relay.times(3, Draft.of([], :fast)) == (13_190, 13_190)
}
