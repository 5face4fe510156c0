// A mistake in one of the input files.
pub data Problem { line: Int? = none, message: Text }

pub fn Problem.in_file(self, file: Str) -> Text {
  if @line is some(line) { "{file}:{line}: {@message}" } else { "{file}: {@message}" }
}
