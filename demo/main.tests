import system { FakeLog, FakeStdout }

test "the three parts get their own views of one answer" {
  var stdout = FakeStdout.new()
  code = with Console = edit stdout, Log = FakeLog.new() { main() }
  expect code == 0

  printed = stdout.out.utf8_lossy()
  expect printed.lines() == [
    `sent: { person(login: "ann") { name photo(size: 32) photo_2: photo(size: 512) pets { __typename name ... on Dog { walks } ... on Cat { indoor } } } }`,
    `header: {"person":{"name":"Ann","photo":"32.png"}}`,
    `profile: {"person":{"photo":"512.png","title":"Ann"}}`,
    `chores: {"person":{"pets":[{"walks":2,"name":"Rex"},{"indoor":true,"name":"Tom"}]}}`,
    "refused: a fragment includes itself: A -> B -> A",
  ]
}
