// Finds names that are probably one name, written in two ways.
import unicode

// The names that have been added, grouped by `caseless`.
pub type Names { groups: Map<Text, List<Name>> }

data Name { appearance: Text, line: Int }

// An earlier name that a new one could be taken for.
pub data LookAlike { line: Int, has_other_case: Bool }

pub fn Names.new() -> Names { Names { groups: Map() } }

// Adds a name that hasn't been added before, unless it has a look-alike.
pub fn Names.add(edit self, text: Str, line: Int) -> LookAlike? {
  seen = appearance(text)
  edit group = @groups.get_or_insert(caseless(seen), [])
  if look_alike_in(group, seen) is some(earlier) { return earlier }
  group.push(Name { appearance: seen, line })
  none
}

// Returns what `add` would, without adding the name.
pub fn Names.look_alike(self, text: Str) -> LookAlike? {
  seen = appearance(text)
  look_alike_in(try @groups.get(caseless(seen)), seen)
}

// The names of one group are all alike, unless they differ in a kind of i.
fn look_alike_in(group: [Name], seen: Str) -> LookAlike? {
  earlier = try group.first_where(name => not has_other_i(name.appearance, seen))
  LookAlike { line: earlier.line, has_other_case: earlier.appearance != seen }
}

// Two names with one appearance differ only by invisible characters, or in how a letter or a space
// is encoded.
fn appearance(name: Str) -> Text {
  var visible = ""
  for c in name.chars {
    if not unicode.is_default_ignorable(c) { visible.push_char(c) }
  }

  unicode.trim(unicode.nfkc(visible))
}

// Every kind of i becomes a plain one, since which of them are one letter depends on the language.
fn caseless(name: Str) -> Text {
  folded = unicode.nfd(unicode.fold_full(unicode.nfd(name)))
  folded.replace("ı", "i").replace("i\u{307}", "i")
}

// Tells apart two names with one `caseless`, such as Turkish kil and kıl. Turkish pairs i with İ
// and ı with I, and other languages pair i with I, but none makes one letter of any other two.
fn has_other_i(name: Str, other: Str) -> Bool {
  others = letters_i(other)
  for index, letter in letters_i(name) {
    if "{letter}{others[index]}" is "iı" | "ıi" | "Iİ" | "İI" | "ıİ" | "İı" { return true }
  }

  false
}

fn letters_i(name: Str) -> List<Char> {
  letters = unicode.nfd(name).replace("I\u{307}", "İ").replace("ı\u{307}", "i")
  letters.char_list().filter(c => c is 'i' | 'ı' | 'I' | 'İ')
}
