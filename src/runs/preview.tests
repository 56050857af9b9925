// Runs that are about what the preview of full copies says.
import server/scenarios { CommandResult, run_command }
import ./example { example_preview, with_example }
import ./machine { marks_command }

test "the preview shows the tree, the exceptions and the saving" with scenarios {
  with_example(() => {
    expect run_command(marks_command) == CommandResult { stdout: example_preview }
  })
}
