import system { FakeStdout }

test "each fault is traced to the party that made it" {
  var stdout = FakeStdout.new()
  with Console = edit stdout { main() }
  expect stdout.out.utf8_lossy().lines() == [
    "careful picked banana",
    "hasty broke a promise to host at pick: postcondition has_top_score isn't met (result: fig)",
    "nosy broke a promise to host at pick > argument score: precondition was_offered isn't met (argument: secret)",
    "host broke a promise to careful at pick: precondition has_offers isn't met",
    "sly picked banana",
    "sly picked banana",
    "sly is shut out at pick",
    "on record: sly broke a promise to host at pick > argument score: precondition was_offered isn't met (argument: secret)",
    "on record: sly broke a promise to host at pick > argument score: precondition was_offered isn't met (argument: secret)",
    "sly picked banana",
  ]
}
