// How JSON spells a manifest. Only an index is written with other names than its fields have.
part of manifest

pub Manifest is Json

pub Document is Json {
  skip title_lines
  null_is_none = false
}

// An index as the clerk writes it, where her choice of room shows in which names she gives.
pub data WrittenIndex {
  lists: IndexScope,
  entries_per_page: Positive? = none,
  lines_per_page: Positive? = none,
  title_width: Positive? = none,
  bytes_per_page: Positive,
}

pub WrittenIndex is Json { null_is_none = false }

pub Index is StandIn {
  rejection = "must give either entries_per_page, or both lines_per_page and title_width"

  fn from_stand_in(take written: WrittenIndex) -> Index? {
    room: IndexRoom = match (
      written.entries_per_page,
      written.lines_per_page,
      written.title_width,
    ) {
      (some(entries), none, none) => :by_entries(entries)
      (none, some(lines), some(width)) => :by_lines(lines, width)
      else => return none
    }

    Index { lists: written.lists, room, bytes_per_page: written.bytes_per_page }
  }

  fn stand_in(self) -> WrittenIndex {
    common = WrittenIndex { lists: @lists, bytes_per_page: @bytes_per_page }
    match @room {
      :by_entries(entries_per_page) => WrittenIndex { ..common, entries_per_page }
      :by_lines(lines_per_page, title_width) => WrittenIndex {
        ..common,
        lines_per_page,
        title_width,
      }
    }
  }
}
