// The commands that the technician types.

pub type Command =
  | list
  | regions
  | move(source: Int, target: Int)
  | delete(Int)
  | save(overwrites: Bool)
  | quit(discards: Bool)
  | help

pub const help = """
  list             list the steps
  regions          list each material's linear region
  move N TO        move step N, so that it becomes step TO
  delete N         delete step N
  save             save the protocol; save! does so even if someone else has changed the file
  quit             leave; quit! does so even if there are unsaved changes
  help             show this list
  """

pub data NotUnderstood {}

pub NotUnderstood is Shown {
  fn text(self) -> Text { "that isn't a command; type help for the list" }
}

// Returns none for a blank line.
pub fn parse(line: Str) -> Command? {
  match line.words().list() {
    [] => none
    ["list"] => :list
    ["regions"] => :regions
    ["move", source, target] => :move(step_number(source), step_number(target))
    ["delete", number] => :delete(step_number(number))
    ["save"] => :save(false)
    ["save!"] => :save(true)
    ["quit"] => :quit(false)
    ["quit!"] => :quit(true)
    ["help"] => :help
    else => fail NotUnderstood {}
  }
}

// A sign is refused, since +1 and -1 would look like relative positions.
fn step_number(word: Str) -> Int {
  digits = word.parse_digits(10) else fail NotUnderstood {}
  Int.of(digits) else fail NotUnderstood {}
}

expect parse("  move 3\t1 ") == :move(3, 1)
expect parse(" ") is none

test "a line with a word too many, too few or wrong is no command" {
  line =
    each("delete", "delete 1 2", "delete x", "move 2 +1", "delete 9223372036854775808", "save as")
  expect parse(line) fails NotUnderstood {}
}
