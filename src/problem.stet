// What the command says on standard error.
import system

// Something wrong with what the user gave the command, in words for them.
pub data Problem { message: Text }

pub fn on_line(line: Int, message: Str) -> Problem { Problem { message: "line {line}: {message}" } }

Problem is Shown {
  fn text(self) -> Text { @message }
}

pub fn line_for(message: Str) -> LogLine { "hoist: {system.unquoted_line(message)}" }

// For what the user should know, though the run goes on.
pub fn warn(message: Str) { Log.line(line_for(message)) }
