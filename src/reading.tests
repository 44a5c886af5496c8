import random
import ./command_tests/records { Object, quoted }
import ./manifest { Document, Index, SubmissionLimit }
import ./samples { random_record, with_each_index }
import ./sizes { Limit }

// Leaves out the names that have no amount.
fn amounts(members: [(Str, Int?)]) -> Object {
  Object { members: members.filter_map(((name, amount)) => ("{name}", "{try amount}")) }
}

fn write_document(document: Document) -> Object {
  amounts([("attached_to", document.attached_to)])
    .set("title", quoted(document.title))
    .set("sealed", document.sealed)
    .set("page_bytes", document.page_bytes)
    .set("break_after", document.break_after.keys().reversed())
    .set("break_anywhere", document.break_anywhere)
}

fn write_index(index: Index) -> Object {
  (lists, bytes) = (index.lists.name, index.bytes_per_page)
  match index.room {
    :by_entries(per_page) => records.by_entries(per_page, lists, bytes)
    :by_lines(per_page, width) => records.by_lines(per_page, width, lists, bytes)
  }
}

fn write(record: Manifest) -> Object {
  (volume, submission) = (record.volume_limit, record.submission_limit)
  submission_limit = amounts([
    ("pages", submission.pages),
    ("bytes", submission.bytes),
    ("volumes", submission.volumes),
  ])
  records.record(record.documents.map(write_document), write_index(record.index))
    .set("volume_limit", amounts([("pages", volume.pages), ("bytes", volume.bytes)]))
    .set("submission_limit", submission_limit)
    .set("cover", amounts([("pages", record.cover.pages), ("bytes", record.cover.bytes)]))
    .set("page_numbers", quoted(record.page_numbers.name))
}

test "a manifest is read just as it's written" (seed: u32) {
  var rng = random.new(seed)
  plain = random_record(edit rng)
  for record in with_each_index(edit rng, plain) {
    expect parse(write(record).in_lines()) == record
  }
}

test "leaving out the breaks permits none, and leaving out a limit sets none" {
  record = parse(records.record([records.document("Brief", 2)], volume_pages: 4).in_lines())
  expect record.documents[0].break_after.is_empty() and not record.documents[0].break_anywhere
  expect record.max_volume() == Limit { pages: 4, bytes: none }
  expect record.submission_limit == SubmissionLimit { pages: none, bytes: none, volumes: none }
}
