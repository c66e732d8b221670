import system { FakeLog, FakeStdout }

test "each edit reruns only what it has to" {
  var stdout = FakeStdout.new()
  code = with Console = edit stdout, Log = FakeLog.new() { main() }
  expect code == 0
  expect stdout.out.utf8_lossy().lines()[2..].join("\n") == """
      app: square isn't defined
    A typo leaves the parsed file as it was, so nothing else reruns.
      ran [parse("shapes")]
      shapes: can't read line 2
      app: square isn't defined
    The files import each other.
      ran [parse("shapes"), names("shapes"), check("app"), check("shapes")]
      app: import cycle: app, shapes
      shapes: import cycle: shapes, app
    All is mended.
      ran [parse("shapes"), names("shapes"), names("app"), check("app"), check("shapes")]
    """
}

test "importing a missing file is a problem until the file is saved" {
  var checker = Checker.new()
  save(edit checker, "app", ["import maths"])
  expect checker.diagnostics(:check("app"), evaluate)
    == [Problem { file: "maths", message: "there's no such file" }]
  save(edit checker, "maths", [])
  expect checker.diagnostics(:check("app"), evaluate).is_empty()
}
