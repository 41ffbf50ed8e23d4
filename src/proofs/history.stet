// Why each of a writer's requests is still one revision once another has been added.
part of history

pub proof fn one_more_request(
  before: History,
  after: History,
  edited: Name,
  document: Name,
  writer: Name,
  was: Int,
  now: Int,
) {
  spec latest = after.latest(edited)

  require after.adds_one(before, edited)
    and before.has_no_gaps(edited)
    and latest == before.latest(edited) + 1
  require before.has_each_once(document, writer, was)
  require if document == edited and after.seq_of(edited, writer, latest) is some(seq) {
    now == was + 1 and seq == now
  } else {
    now == was
  }

  claim after.has_each_once(document, writer, now)
}
