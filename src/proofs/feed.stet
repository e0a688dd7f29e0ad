part of feed

// Whether every read has agreed with `contents`, as they do if nothing changes the file. If one
// failed, `contents` has just the bytes that had arrived.
pub spec fn Feed.is_reading(self, contents: [u8]) -> Bool {
  io.holds(@name(), contents)
    and (@failure is none
      or (contents.size == @position() + @buffered().size
        and ends_with(contents, @buffered_at_failure)))
}

// Whether it's the same feed, and has gained no bytes if a read had already failed.
pub spec fn Feed.follows(self, earlier: Feed) -> Bool {
  @name() == earlier.name()
    and (earlier.failure is none
      or (@failure is not none
        and @buffered_at_failure == earlier.buffered_at_failure
        and @position() + @buffered().size == earlier.position() + earlier.buffered().size))
}

spec fn ends_with(bytes: [u8], end: [u8]) -> Bool { appears_at(bytes, end, bytes.size - end.size) }
