// These tests run the real main on a simulated machine.
import server/scenarios { CommandResult, run_command, write_file }

fn with_tool(scene: fn()) { scenarios.run(main, autostart: false, scene) }

test "a duplicate in another file is shown with its renaming and its order" with scenarios {
  with_tool(() => {
    write_file("a", "lemma lt_of_le_of_lt (a b c) : a <= b -> b < c -> a < c")
    write_file("b", "\nlemma lt_of_lt_of_le (x y c) : y < c -> x <= y -> x < c")
    expect run_command("a") == CommandResult { stdout: "Checked 1 lemma: nothing to report.\n" }
    stdout = """
      b:2: duplicate: lt_of_lt_of_le
          y < c -> x <= y -> x < c
          repeats lt_of_le_of_lt at a:1
          a <= b -> b < c -> a < c
          after renaming x to a, y to b
          with its assumptions in the order 2, 1

      Checked 2 lemmas: 1 duplicate.

      """
    expect run_command("a b") == CommandResult { exit_code: 1, stdout }
  })
}

test "input that can't be read gives exit code 2, and no report" with scenarios {
  with_tool(() => {
    write_file("a", "lemma a : 1 +\nlemma b : 1\nlemma c")
    stderr = "a:1:14: expected an expression\na:3:8: expected `:`\n"
    expect run_command("a") == CommandResult { exit_code: 2, stderr }
    expect run_command("x")
      == CommandResult { exit_code: 2, stderr: "lemma-names: \"x\": no such file or folder\n" }
    write_file("binary", [u8(255)])
    expect run_command("binary").exit_code == 2
    expect run_command("").exit_code == 2
  })
}
