// Something that the user has to put right before the program can go on.
import system

pub data Mistake { message: Text }

pub Mistake is Shown {
  fn text(self) -> LogLine { system.unquoted_line(@message) }
}

pub fn at_line(file: Str, line: Int, problem: Str) -> Mistake {
  Mistake { message: "{file}, line {line}: {problem}" }
}
