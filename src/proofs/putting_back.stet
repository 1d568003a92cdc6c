// Proves that cutting anything and putting it straight back changes nothing in the job.
part of editor

// This never runs. It's a function because a claim can't make edits itself.
pub fn is_unchanged_by_putting_back(before: Editor) -> Bool {
  claim result

  var after = before
  after.cut()
  after.paste()
  after.manuscript == before.manuscript
}
