// Groups the volumes of one series into submissions, in order.
import ./manifest { SubmissionLimit }
import ./rules { are_full_submissions, are_submitted, submission_fits }
import ./sizes { Extent }
import ./volumes { Volume }

// The volumes from start up to but not including end, counted from 0, and their total size.
pub data Submission { start: Size, end: Size, size: Extent }

fn is_accepted(submission: Submission, limit: SubmissionLimit) -> Bool {
  if limit.volumes is some(most) and submission.end - submission.start > most { return false }
  limit.size().admits(submission.size)
}

// Fills each submission before it starts the next, which takes the fewest for these volumes. Each
// volume has to fit in a submission by itself.
pub fn group(volumes: [Volume], limit: SubmissionLimit) -> List<Submission> {
  proved require every volume in volumes {
    submission_fits(
      limit,
      1,
      volume.front.size.pages + volume.content.pages,
      volume.front.size.bytes + volume.content.bytes,
    )
  }

  claim are_submitted(limit, volumes, volumes.size, result)
  claim are_full_submissions(limit, volumes, result)

  var submissions = List<Submission>()
  for at, volume in volumes {
    if submissions.last() is some(last) {
      extended = Submission { start: last.start, end: at + 1, size: last.size.plus(volume.size()) }
      if is_accepted(extended, limit) {
        submissions[submissions.size - 1] = extended
        continue
      }
    }

    submissions.push(Submission { start: at, end: at + 1, size: volume.size() })
  }

  submissions
}
