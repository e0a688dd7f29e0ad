// Writes rejections and errors to standard error, and remembers whether any was lost.
import system
import unix { Stderr }

pub port Messages {
  // A message that can't be written doesn't stop the command, or those that follow it.
  complain(message: Str)

  are_all_written() readonly -> Bool
}

pub locked type StderrMessages { has_lost_one: Bool = false }

pub fn StderrMessages.new() -> StderrMessages { StderrMessages {} }

pub StderrMessages is Messages {
  fn complain(edit self, message: Str) {
    claim @has_lost_one == (old @has_lost_one or not Stderr.write returned :done)

    if Stderr.write("hubbench: {system.unquoted_line(message)}\n") is :failed(_) {
      @has_lost_one = true
    }
  }

  fn are_all_written(self) -> Bool { not @has_lost_one }
}
