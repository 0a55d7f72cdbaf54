// The commands that the technician types.
import ./step { Kind }
import ./temperature { Celsius, read_celsius }

pub type Command =
  | list
  | regions
  | regions_at(Celsius)
  | insert(number: Int?, kind: Kind)
  | edit_step(Int)  // `edit` is a reserved word.
  | move(source: Int, target: Int)
  | delete(Int)
  | save(overwrites: Bool)
  | quit(discards: Bool)
  | help

pub const help = """
  list             list the steps
  regions          list each amplitude sweep's linear region
  regions at T     list each material's linear region at T degrees Celsius
  insert [N] KIND  write a new step N, or a last one; KIND is conditioning, amplitude or frequency
  edit N           open step N in your editor
  move N TO        move step N, so that it becomes step TO
  delete N         delete step N
  save             save the protocol; save! does so even if someone else has changed the file
  quit             leave; quit! does so even if there are unsaved changes
  help             show this list
  """

pub data NotUnderstood {}

pub NotUnderstood is Shown {
  fn text(self) -> Text { "that isn't a command; type help for the list" }
}

// Returns none for a blank line.
pub fn parse(line: Str) -> Command? {
  match line.words().list() {
    [] => none
    ["list"] => :list
    ["regions"] => :regions
    ["regions", "at", word] => :regions_at(read_celsius(word) else fail NotUnderstood {})
    ["insert", kind] => :insert(none, step_kind(kind))
    ["insert", number, kind] => :insert(step_number(number), step_kind(kind))
    ["edit", number] => :edit_step(step_number(number))
    ["move", source, target] => :move(step_number(source), step_number(target))
    ["delete", number] => :delete(step_number(number))
    ["save"] => :save(false)
    ["save!"] => :save(true)
    ["quit"] => :quit(false)
    ["quit!"] => :quit(true)
    ["help"] => :help
    else => fail NotUnderstood {}
  }
}

fn step_kind(word: Str) -> Kind { Kind.from_name(word) else fail NotUnderstood {} }

// A sign is refused, since +1 and -1 would look like relative positions.
fn step_number(word: Str) -> Int {
  digits = word.parse_digits(10) else fail NotUnderstood {}
  Int.of(digits) else fail NotUnderstood {}
}

expect parse("  move 3\t1 ") == :move(3, 1)
expect parse("insert 2 frequency") == :insert(2, :frequency)
expect parse("insert amplitude") == :insert(none, :amplitude)
expect parse("regions at -37.50") == :regions_at(-37.5)
expect parse(" ") is none

test "a line with a word too many, too few or wrong is no command" {
  line = each(
    "delete",
    "delete 1 2",
    "delete x",
    "move 2 +1",
    "delete 9223372036854775808",
    "save as",
    "insert 1",
    "insert creep",
    "regions at",
    "regions 25",
    "regions at 25 C",
    "regions at -273.16",
    "regions at 25.001",
  )
  expect parse(line) fails NotUnderstood {}
}
