// Opens a text in the technician's editor. This is the only module that runs another program.
import exec { ExitStatus }
import io
import user

pub type EditorProblem = not_set | failed(ExitStatus) | draft_left(ExitStatus, path: Text)

pub EditorProblem is Shown {
  fn text(self) -> Text {
    match self {
      :not_set => "set VISUAL or EDITOR to your editor's command, and start again"
      :failed(status) => "the editor {ending(status)}, so the protocol is unchanged"
      :draft_left(status, path) =>
        "the editor {ending(status)}, so the protocol is unchanged; your draft is in {path}"
    }
  }
}

fn ending(status: ExitStatus) -> Text {
  match status {
    :exited(code) => "exited with code {code}"
    :killed(signal) => "was killed by signal {signal}"
    else => "couldn't be run"
  }
}

// Opens the text in the technician's editor, and returns what they saved.
pub fn edit_text(text: Str) -> Text {
  match user.any_editor(text, io.temp_folder(), ".conf") {
    :saved(edited) => edited
    :no_editor => fail EditorProblem.not_set
    :failed(status) => fail EditorProblem.failed(status)
    :draft_left(path, status) => fail EditorProblem.draft_left(status, path.display())
  }
}
