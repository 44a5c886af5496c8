// Sizes in pages and bytes, and the limits on them.

pub type Positive = Int where it >= 1, "must be at least 1"

// These are i128s, since a sum of a manifest's numbers needn't fit in an Int.
pub data Extent { pages: i128 = 0, bytes: i128 = 0 }

pub fn Extent.plus(self, other: Extent) -> Extent {
  Extent { pages: @pages + other.pages, bytes: @bytes + other.bytes }
}

// None means that there's no limit of that kind.
pub data Limit { pages: Positive? = none, bytes: Positive? = none }

pub spec fn is_within(limit: Limit, pages: Int, bytes: Int) -> Bool {
  (if limit.pages is some(most) { pages <= most })
    and (if limit.bytes is some(most) { bytes <= most })
}

pub fn Limit.admits(self, size: Extent) -> Bool {
  claim result == is_within(self, size.pages, size.bytes)

  if @pages is some(most) and size.pages > most { return false }
  if @bytes is some(most) and size.bytes > most { return false }
  true
}

// Whether the size is at or over the limit, in pages or in bytes.
pub fn Limit.is_reached_by(self, size: Extent) -> Bool {
  (@pages is some(pages) and size.pages >= pages) or (@bytes is some(bytes) and size.bytes >= bytes)
}

// Returns the limit that admits just what both of these do.
pub fn Limit.combined_with(self, other: Limit) -> Limit {
  Limit { pages: lower(@pages, other.pages), bytes: lower(@bytes, other.bytes) }
}

fn lower(a: Positive?, b: Positive?) -> Positive? {
  if a is some(first) and b is some(second) { min(first, second) } else { a else b }
}

test "a size may equal its limit" {
  limit = Limit { pages: 3, bytes: 10 }
  expect limit.admits(Extent { pages: 3, bytes: 10 })
  expect not limit.admits(Extent { pages: 4, bytes: 10 })
  expect not limit.admits(Extent { pages: 3, bytes: 11 })
  expect Limit { pages: 3 }.admits(Extent { pages: 3, bytes: 11 })
}
