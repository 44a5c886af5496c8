import ./samples { document, record }
import ./volumes { pack }

// Groups four volumes of 10, 7, 7 and 10 pages, which have 230, 200, 200 and 230 bytes.
fn volume_counts(limit: SubmissionLimit) -> List<Int> {
  packed = pack(record([document(8), document(5), document(5), document(8)]), :public)
  group(packed, limit).map(submission => submission.end - submission.start)
}

test "without a limit, a series is one submission" {
  expect volume_counts(SubmissionLimit {}) == [4]
  expect group([], SubmissionLimit {}).is_empty()
}

test "a submission ends at whichever limit it reaches first" {
  expect volume_counts(SubmissionLimit { volumes: 3 }) == [3, 1]
  expect volume_counts(SubmissionLimit { pages: 17 }) == [2, 2]
  expect volume_counts(SubmissionLimit { pages: 16 }) == [1, 2, 1]
  expect volume_counts(SubmissionLimit { bytes: 630 }) == [3, 1]
  expect volume_counts(SubmissionLimit { bytes: 629, pages: 100, volumes: 3 }) == [2, 2]
}
