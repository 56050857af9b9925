// Something wrong with what the user gave the command, in words for them.
pub data Problem { message: Text }

pub fn on_line(line: Int, message: Str) -> Problem { Problem { message: "line {line}: {message}" } }

Problem is Shown {
  fn text(self) -> Text { @message }
}
