// Has the technician edit one step, until it's accepted or they give it up.
import io
import ./form
import ./materials { Regions }
import ./step { Kind, Step, is_meaningful }
import ./technician

// This starts the comments that the program adds. They're written afresh for each attempt.
const note_mark = "#:"

// Returns none if the technician abandons the step.
pub fn draft_step(number: Int, kind: Kind, settings: Str, regions: Regions) -> Step? {
  claim if succeeds and result is some(step) {
    step.kind() == kind and is_meaningful(step, regions)
  }

  heading = "Step {number} ({kind.name}). To abandon this edit, delete every line."
  footer = if kind is :frequency { ["Linear regions:"] + materials.describe(regions) } else { [] }
  var draft = technician.edit_text(notes([heading]) + settings + notes(footer))
  if form.setting_lines(draft) == form.setting_lines(settings) { return none }

  while not form.setting_lines(draft).is_empty() {
    step = accept(kind, draft, regions) catch e {
      io.print_error("rejected: {e}")
      if not technician.wants_to_edit_again() { return none }
      draft = technician.edit_text(
        notes([heading, "Rejected: {e}"]) + without_notes(draft) + notes(footer)
      )
      continue
    }

    return step
  }

  none
}

fn accept(kind: Kind, draft: Str, regions: Regions) -> Step {
  step = form.parse(kind, draft)
  if step.rejection(regions) is some(rejection) { fail rejection }
  step
}

fn notes(lines: [Text]) -> Text { lines.map(line => "{note_mark} {line}\n").join("") }

fn without_notes(draft: Str) -> Text {
  lines = draft.trim_prefix("\u{feff}").lines()
  lines.filter(line => not line.starts_with(note_mark)).map(line => "{line}\n").join("")
}
