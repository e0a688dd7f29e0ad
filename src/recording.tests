import io
import system { FakeDisk }

with Fs, Disk, FileInfo, FileControl = FakeDisk.new()

fn pieces_of(bytes: [u8]) -> List<Piece> {
  io.save("session", bytes)
  var input = Feed.open("session"), pieces = List<Piece>()
  while next_piece(edit input) is some(piece) { pieces.push(piece) }
  pieces
}

fn contents_of(bytes: [u8]) -> List<Content> { pieces_of(bytes).map(piece => piece.content) }

// It takes 16 bytes.
fn small_frame(id: u8) -> Frame { Frame { count: 0x123, reading: 0xabc, payload: [id, 8, 9] } }

test "a header worked by hand" {
  bytes = encode(small_frame(7))
  expect bytes[..4] == "HUB1".bytes
  expect bytes[4..8] == u32(0x773739c).le_bytes()
  expect bytes[8..] == [3, 0, 0x23, 0xc1, 0xab, 7, 8, 9]
}

test "frames read back as they were written" (frames: List<Frame>) {
  expect contents_of(frames.flat_map(frame => encode(frame)))
    == frames.map(frame => Content.intact(frame))
}

test "the largest frames, whose payloads are full of markers" {
  largest = Frame { count: 4095, reading: 4095, payload: copy "HUB1.".repeat(13_107).bytes }
  expect largest.payload.size == 65_535
  expect contents_of(encode(largest) + encode(largest)) == [:intact(largest), :intact(largest)]
}

test "a session that ends inside a frame" {
  size = each(1..16)
  expect pieces_of(encode(small_frame(1)) + encode(small_frame(2))[..size]) == [
    Piece { offset: 0, size: 16, content: :intact(small_frame(1)) },
    Piece { offset: 16, size, content: :damaged(if size < 4 { :no_marker } else { :cut_off }) },
  ]
}

fn expect_only_the_middle_is_lost(middle: [u8]) {
  pieces = pieces_of(concat([encode(small_frame(1)), middle, encode(small_frame(3))]))
  expect pieces.size == 3
  expect pieces[0] == Piece { offset: 0, size: 16, content: :intact(small_frame(1)) }
  expect pieces[1] is Piece { offset: 16, content: :damaged(_), .. }
  expect pieces[1].size == middle.size
  expect pieces[2] == Piece { offset: 16 + middle.size, size: 16, content: :intact(small_frame(3)) }
}

test "a flipped bit costs only its own frame" {
  position = each(0..8 * 16)
  var bytes = encode(small_frame(2))
  bytes[position / 8] ^= u8(1) << (position % 8)
  expect_only_the_middle_is_lost(bytes)
}

test "a frame that lost its tail doesn't borrow from the next" {
  expect_only_the_middle_is_lost(encode(small_frame(2))[..each(1..16)])
}

// These are also the bytes that are left if the next frame loses its head. See NOTES.md.
test "a lost tail that spells the start of a marker costs the next frame in its place" {
  lost = each(1..4)
  first = Frame { ..small_frame(1), payload: copy marker[..lost] }
  size = header_size + lost
  bytes = concat([encode(first)[..size - lost], encode(small_frame(2)), encode(small_frame(3))])
  expect pieces_of(bytes) == [
    Piece { offset: 0, size, content: :intact(first) },
    Piece { offset: size, size: 16 - lost, content: :damaged(:no_marker) },
    Piece { offset: size + 16 - lost, size: 16, content: :intact(small_frame(3)) },
  ]
}

// The reader's buffer ends at a multiple of 4 KB.
test "a marker is found across the end of the buffer" {
  split = each(1..4)
  for end in 65_536..=200_000 by 4096 {
    expect_only_the_middle_is_lost(List.filled(end - 16 - split, 'H'))
  }
}

test "the pieces of any bytes cover them all" (parts: List<List<u8>>) {
  bytes = parts.join(marker)
  var end = 0
  for piece in pieces_of(bytes) {
    expect piece.offset == end and piece.size > 0
    end += piece.size
  }

  expect end == bytes.size
}

test "a frame is found inside the bytes that a damaged header lays claim to" {
  inner = encode(small_frame(1))
  var outer = encode(Frame { count: 0, reading: 0, payload: inner })
  expect pieces_of(outer).size == 1

  outer[checksum_at] ^= 1
  expect pieces_of(outer) == [
    Piece { offset: 0, size: 13, content: :damaged(:bad_checksum) },
    Piece { offset: 13, size: 16, content: :intact(small_frame(1)) },
  ]
}
