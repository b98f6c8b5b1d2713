// Follows the template that a compiler is reporting on. It only says "required from here" once,
// however many errors the instantiation has.
import ./error_lines { Kind, subject }
import ./suspects { Suspect, is_header }

// `file` defines the template, and `origin` required it.
pub type Instantiation { file: Text? = none, pub readonly origin: Suspect? = none }

pub fn Instantiation.unknown() -> Instantiation { Instantiation {} }

// Takes the next error line, and the step that names its file.
pub fn Instantiation.follow(edit self, text: Str, kind: Kind, suspect: Suspect?) {
  match kind {
    :lead_in(:instantiation) => self = Instantiation { file: subject(text) }
    :lead_in(:origin) => @origin = suspect
    :lead_in(:other) => self = Instantiation.unknown()
    else => if @origin is some(origin) and subject(text) is some(file) {
      if file != origin.file and not @may_have_code_in(file) { self = Instantiation.unknown() }
    }
  }
}

// Returns the step that required the template, if this headline could be one of its errors.
pub fn Instantiation.origin_of(self, headline: Str) -> Suspect? {
  origin = try @origin
  file = try subject(headline)
  if headline.starts_with(file) and @may_have_code_in(file) { origin } else { none }
}

// A template may use a macro from any header.
fn Instantiation.may_have_code_in(self, file: Str) -> Bool { @file == file or is_header(file) }
