import system { FakeLog, FakeStdout }

test "the demo shows an expansion, an unmet requirement and endless growth" {
  var stdout = FakeStdout.new()
  code = with Console = edit stdout, Log = FakeLog.new() { main() }
  lines = stdout.out.utf8_lossy().lines().map(line => Text(line))
  expect code == 0
  expect lines.has(`type Tree_of_User = { value: User, children: list<Tree_of_User> }`)
  expect lines.last_items(2).join("\n") == `
    Refused in root 1: Page<Error, string> requires T: { id: string }, but T.id is missing
    Refused in Nest: recursion grows forever: Nest wraps T in Step<list<T>>; Step passes U in Nest<U>
    `
}
