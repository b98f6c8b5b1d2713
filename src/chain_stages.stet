// Says how far an include chain has come, line by line.
//
// Four parts of the program follow chains. Each keeps a Stage of its own, since they read the lines
// at different times, and they differ in how long they take a chain to last:
//
//     In file included from a.h:1,      opening  is_link  is_unbroken  is_open
//                      from a.c:2:      link     is_link  is_unbroken  is_open
//     b.h: In instantiation of 'f':     scope             is_unbroken  is_open
//     a.c:4:2:   required from here     detour                         is_open
//     b.h:3:5: error: no                outside
import ./error_lines { Kind }

pub type Stage = outside | opening | link | scope | detour

// Returns the stage of the next line.
pub fn Stage.after(self, text: Str, kind: Kind) -> Stage {
  if kind is :lead_in(:inclusion) { return :opening }
  if self is :outside or kind is :headline | :note { return :outside }
  if self is :detour { return :detour }
  if error_lines.is_indented_link(text) {
    return if @is_link() { :link } else { :scope }
  }

  if is_scope(text, kind) { :scope } else { :detour }
}

// The live view's preview of a line may stop before it shows its kind, so it breaks no chain.
pub fn Stage.after_preview(self, kind: Kind) -> Stage {
  if kind is :lead_in(:inclusion) { :opening } else if @is_unbroken() { :scope } else { self }
}

// Whether the line only says where in a file the error is.
fn is_scope(text: Str, kind: Kind) -> Bool {
  if kind is :lead_in(lead_in) { lead_in is not :origin } else { error_lines.is_inlined_call(text) }
}

// Whether the line is one of the chain's own. `summary` leaves just these out when it compares
// diagnostics, since they differ from one includer to the next. An indented "from" anywhere else
// may be an excerpt of Python.
pub fn Stage.is_link(self) -> Bool { self is :opening | :link }

// Whether the next line is a link of this same chain. GCC indents its later links, and Clang begins
// each as it does the first. `Chains` stops at any other line, since a note only belongs to the
// diagnostic above if it comes right after its chain.
pub fn Stage.is_same_chain(self, next: Stage) -> Bool {
  next is :link or (self is :opening and next is :opening)
}

// Whether only scopes have come since the links. The grouper then gives the chain the next error,
// whichever step names its file. After a "required from here", the rules for templates decide.
pub fn Stage.is_unbroken(self) -> Bool { self is :opening | :link | :scope }

// Whether the chain has yet to come to an error or a note. `Inclusions` follows it that far, since
// g++ won't print the chain again for that file, whatever came between.
pub fn Stage.is_open(self) -> Bool { self is not :outside }

// Whether the next line names a file that an open chain passed through. In a parallel build another
// job's line may come between two links, so this doesn't ask that they be next to each other.
pub fn Stage.passes_through(self, text: Str, kind: Kind) -> Bool {
  kind is :lead_in(:inclusion) or (@is_open() and error_lines.is_indented_link(text))
}
