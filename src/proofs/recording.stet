part of recording

// Whether this is what a session holds at the piece's offset.
pub spec fn is_piece(piece: Piece, session: [u8]) -> Bool {
  end = piece.offset + piece.size
  match piece.content {
    :intact(frame) => layout.is_frame(frame, session, piece.offset)
      and end == layout.frame_end(session, piece.offset)
    :damaged(damage) => is_damage(damage, session, piece.offset)
      and layout.is_next_marker(session, piece.offset + 1, end)
  }
}

// Whether this is why no intact frame starts at `at`.
spec fn is_damage(damage: Damage, bytes: [u8], at: Int) -> Bool {
  is_whole = layout.frame_end(bytes, at) <= bytes.size
  match damage {
    :no_marker => not layout.has_marker(bytes, at)
    :cut_off => layout.has_marker(bytes, at) and not is_whole
    :bad_checksum => layout.has_marker(bytes, at) and is_whole and not layout.is_intact(bytes, at)
  }
}

// Damage never costs an intact frame: none starts anywhere in the bytes that are passed over.
pub proof fn damage_hides_no_frame(piece: Piece, session: [u8]) {
  require is_piece(piece, session), piece.content is :damaged(_)
  claim every at in piece.offset..piece.offset + piece.size { not layout.is_intact(session, at) }
}

// Whether the markers that fit in `part` are those that the session has from `start` on.
spec fn has_same_markers(part: [u8], session: [u8], start: Int) -> Bool {
  every at in start..start + part.size - 3 {
    layout.has_marker(session, at) == appears_at(part, marker, at - start)
  }
}

proof fn part_has_same_markers(part: [u8], session: [u8], start: Int) {
  require appears_at(session, part, start)
  claim has_same_markers(part, session, start)
}
