import system { FakeLog, FakeStdout }

test "the demo respaces once, prints the edited page, and starts the next" {
  var stdout = FakeStdout.new()
  code = with Stdout, Console = edit stdout, Log = FakeLog.new() { main() }
  expect code == 0
  expect stdout.out.utf8_lossy() == """
    append   .<p>..The_..fox_..jumps..</p>................................... 0 moved so far
    insert   ..<p>.....The_...quick_...........fox_.......jumps.......</p>... 20 moved so far
    insert   ..<p>.....The_...quick_...........fox_.......jumps......!</p>... 20 moved so far
    replace  ..<p>.....The_...quick_...........hare_......jumps......!</p>... 20 moved so far
    resize   ..<p>.....The_...quick_...........hare_......jump.......!</p>... 20 moved so far
    remove   ..<p>.....The_....................hare_......jump.......!</p>... 20 moved so far
    <p>The_hare_jump!</p>
    clear    ................................................................ 0 moved so far
    insert   .....<p>Bye</p>................................................. 0 moved so far

    """
}
