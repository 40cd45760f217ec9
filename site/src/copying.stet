// The clipboard, behind a port so that every call ends with an answer, and a test can choose which.
import tasks

pub port Copier {
  write(text: Str) within 5s -> copied | refused
}

pub data BrowserCopier {}

pub BrowserCopier is Copier {
  // Clipboard.write panics if the browser throws.
  fn write(self, text: Str) -> Copier.write {
    is_copied = await tasks.isolated(() => await Clipboard.write(text)) catch _ { false }
    if is_copied { :copied } else { :refused }
  }
}
