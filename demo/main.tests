import system { FakeLog, FakeStdout }

test "the demo leaves the two addresses and the tier to a person" {
  var stdout = FakeStdout.new()
  code = with Console = edit stdout, Log = FakeLog.new() { main() }
  expect code == 0
  expect stdout.out.utf8_lossy() == """
    At first:
      full_name <- Contact (score 75)
      phone <- Tel. (score 70)
      birth_date <- Date of Birth (score 95)
      email <- Home E-mail or Work E-mail?
      plan <- Tier?
      missing: email
    After a person has chosen:
      full_name <- Contact (score 75)
      email <- Work E-mail (pinned)
      phone <- Tel. (score 70)
      plan <- Tier (pinned)
      birth_date <- Date of Birth (score 95)

    """
}
