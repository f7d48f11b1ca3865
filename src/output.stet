// What's shown on the terminal.
import io

pub fn tell(message: Str) { io.print_error("cablemark: {message}") }

// Uses standard error if the output is closed or full.
pub fn print(text: Str) {
  io.write_stdout("{text}\n") catch _ { io.print_error(text) }
}

// This is the last resort for the officer's text, since output may be logged.
pub fn print_unkept(text: Str, failure: io.Error) {
  tell("your text is printed here, since it couldn't be kept in a file: {failure}")
  print(text)
}
