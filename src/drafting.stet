// Has the technician edit one step, until it's accepted or they give it up.
import ./form
import ./materials { Regions }
import ./region_listing
import ./step { Kind, Step, is_meaningful }
import ./technician/editor
import ./technician/question
import ./temperature { Celsius }

// This starts the comments that the program adds. They're written afresh for each attempt.
const note_mark = "#:"

// `temperature` is the one at the step's place. Returns none if the technician abandons the step.
pub fn draft_step(
  number: Int,
  kind: Kind,
  settings: Str,
  regions: Regions,
  temperature: Celsius?,
) -> Step? {
  claim if succeeds and result is some(step) {
    step.kind() == kind and is_meaningful(step, regions, temperature)
  }

  // No name is let in with U+FFFD, which stands for bytes that weren't UTF-8, unless the lab has
  // measured a material of just that name.
  claim if succeeds {
    match result {
      some(:amplitude(sweep)) => not sweep.material.contains("\u{fffd}")
      some(:frequency(sweep)) => regions.has(sweep.material)
      some(:conditioning(_)) | none => true
    }
  }

  // The step is the one in the last draft.
  claim if succeeds and result is some(step) {
    last editor.edit_text returned draft and form.parse(kind, draft) == step
  }

  // A step is given up only by the technician, who left the first draft alone, emptied a draft, or
  // said no when asked about the last one.
  claim if succeeds and result is none {
    last editor.edit_text returned draft
      and ((drafts() == 1 and form.setting_lines(draft) == form.setting_lines(settings))
        or form.setting_lines(draft).is_empty()
        or (questions() == drafts() and last question.wants_to_edit_again returned false))
  }

  // They're asked once about a draft, and never about a valid one.
  claim before question.wants_to_edit_again {
    questions() == drafts() - 1
      and last editor.edit_text returned draft
      and not (form.parse(kind, draft) returns step and is_meaningful(step, regions, temperature))
  }

  // The editor is opened again only after a yes.
  claim before editor.edit_text(_) {
    questions() == drafts() and (drafts() == 0 or last question.wants_to_edit_again returned true)
  }

  // A rejection is never a failure, which would drop the step without asking.
  claim fails == (editor.edit_text failed _ or question.wants_to_edit_again failed _)

  heading = "Step {number} ({kind.name}). To abandon this edit, delete every line."
  footer = if kind is :frequency {
    ["Linear regions:"] + region_listing.describe_at(regions, temperature)
  } else {
    []
  }

  var draft = editor.edit_text(notes([heading]) + settings + notes(footer))
  if form.setting_lines(draft) == form.setting_lines(settings) { return none }

  while not form.setting_lines(draft).is_empty() {
    invariant last editor.edit_text returned latest and identical(latest, draft)
    invariant questions() == drafts() - 1

    step = accept(kind, draft, regions, temperature) catch e {
      if not question.wants_to_edit_again("rejected: {e}") { return none }
      draft =
        editor.edit_text(notes([heading, "Rejected: {e}"]) + without_notes(draft) + notes(footer))
      continue
    }

    return step
  }

  none
}

spec fn drafts() -> Int { editor.edit_text.calls.size }

spec fn questions() -> Int { question.wants_to_edit_again.calls.size }

fn accept(kind: Kind, draft: Str, regions: Regions, temperature: Celsius?) -> Step {
  claim succeeds
    == (form.parse(kind, draft) returns step and is_meaningful(step, regions, temperature))
  claim if succeeds { form.parse(kind, draft) == result }

  step = form.parse(kind, draft)
  if step.rejection(regions, temperature) is some(rejection) { fail rejection }
  step
}

fn notes(lines: [Text]) -> Text { lines.map(line => "{note_mark} {line}\n").join("") }

fn without_notes(draft: Str) -> Text {
  lines = draft.trim_prefix("\u{feff}").lines()
  lines.filter(line => not line.starts_with(note_mark)).map(line => "{line}\n").join("")
}
