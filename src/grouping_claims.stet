// What's proved of `Grouper.add`, for a line that it puts in a diagnostic. In each of these, `self`
// is the grouper after the call, `earlier` is the one before it, and `part` is the result. They're
// written apart from the rules in open_diagnostic.stet, so that one slip can't change both.
part of diagnostics

// A diagnostic is blamed on every step that any of its lines may be from.
spec fn keeps_every_step(earlier: Grouper, entry: TimelineEntry, part: Part) -> Bool {
  (if entry.role is :error(sources) { part.blame.sources.covers(sources) })
    and if not part.is_first {
      earlier.open is some(before) and part.blame.sources.covers(before.blame.sources)
    }
}

// An earlier chain never changes the steps that timing gives, or displaces a suspect.
spec fn Grouper.keeps_own_blame(self, part: Part) -> Bool {
  @open is some(after)
    and after.blame.sources == part.blame.sources
    and if after.blame.suspect is not none { after.blame == part.blame }
}

// An error that has no lead-in and no suspect gets the step that's remembered for its file.
spec fn Grouper.uses_remembered_step(self, entry: TimelineEntry, part: Part) -> Bool {
  if part.is_first
      and kind_of(entry) is :headline
      and @open?.blame.suspect is none
      and error_lines.subject(entry.merged.line.text()) is some(file) {
    part.blame.suspect == @inclusions.remembered_for(file)
  }
}

// A "required from here" in a file that a step names makes that step the suspect.
spec fn Grouper.blames_origin(self, entry: TimelineEntry, part: Part) -> Bool {
  if kind_of(entry) is :lead_in(:origin) and @suspect_of(entry) is some(origin) {
    part.blame.suspect == origin and @open is some(after) and after.expects is :template_error
  }
}

// The error comes next, after any excerpt. It's only parted from that line if it's in another
// step's source file, and that isn't the template's.
spec fn Grouper.joins_template_error(
  self,
  earlier: Grouper,
  entry: TimelineEntry,
  part: Part,
) -> Bool {
  if earlier.open is some(before)
      and before.expects is :template_error
      and is_open_at(before, entry) {
    match kind_of(entry) {
      :detail => not part.is_first and @open?.expects == :template_error
      :headline => not part.is_first
        or (is_another_steps(before, @suspect_of(entry))
          and @suspect_of(entry)?.is_header() == false)
      else => true
    }
  }
}

// Only a "required from here" puts another step first once a diagnostic has a suspect. It may be an
// earlier one, for a template's later error that comes after a chain.
spec fn keeps_suspect(earlier: Grouper, entry: TimelineEntry, part: Part) -> Bool {
  if not part.is_first
      and earlier.open is some(before)
      and kind_of(entry) is not :lead_in(:origin)
      and before.blame.suspect is some(suspect) {
    part.blame.suspect == suspect
      or (before.stage.is_unbroken()
        and earlier.instantiation.origin is some(origin)
        and part.blame.suspect == origin)
  }
}

// The step that's held to have required a template only ever comes from a "required from here".
spec fn Grouper.invents_no_origin(self, earlier: Grouper, entry: TimelineEntry) -> Bool {
  if @instantiation.origin is some(origin) {
    if kind_of(entry) is :lead_in(:origin) {
      @suspect_of(entry) == origin
    } else {
      earlier.open is not none and earlier.instantiation.origin == origin
    }
  }
}

// A chain takes any scopes and then the error, whichever steps name their files.
spec fn Grouper.joins_chains_error(
  self,
  earlier: Grouper,
  entry: TimelineEntry,
  part: Part,
) -> Bool {
  kind = kind_of(entry)
  still_awaits = @open is some(after) and awaits_error(after)
  is_link = kind is :detail and error_lines.is_indented_link(entry.merged.line.text())
  (if kind is :lead_in(:inclusion) { still_awaits })
    and if earlier.open is some(before) and awaits_error(before) and is_open_at(before, entry) {
      if is_link or kind is :lead_in(:instantiation | :other) {
        not part.is_first and still_awaits
      } else if kind is :headline {
        not part.is_first
      }
    }
}

// While a diagnostic is open, it takes a note, and a chain that leads to one, unless they're about
// another step's file. It then takes the rest of the chain too.
spec fn Grouper.joins_notes(self, earlier: Grouper, entry: TimelineEntry, part: Part) -> Bool {
  if earlier.open is some(before) and is_open_at(before, entry) {
    is_its_note = kind_of(entry) is :note and not is_another_steps(before, @suspect_of(entry))
    is_its_detail = kind_of(entry) is :detail and before.expects is not :notes
    is_its_link = kind_of(entry) is :lead_in(:inclusion)
      and before.stage is :opening
      and before.expects is :headline
    if is_its_note or is_its_detail or is_its_link or @is_chain_of(before, entry) {
      not part.is_first
    }
  }
}

// The claims above speak of one line each, and this carries them on to the next. The diagnostic is
// open from this line's time, is ready for more than notes unless a blank line had ended it, and
// knows whether a chain's next link may come.
spec fn Grouper.is_ready_for_next_line(self, earlier: Grouper, entry: TimelineEntry) -> Bool {
  begins_link = kind_of(entry) is :lead_in(:inclusion)
  @open is some(after)
    and after.last_line_at == entry.merged.line.began.at
    and (after.expects is not :notes
      or (kind_of(entry) is :detail and earlier.open?.expects == :notes))
    and (after.stage is :opening) == begins_link
    and if begins_link { after.expects is :headline }
}

// The terms that those use.

spec fn kind_of(entry: TimelineEntry) -> Kind { error_lines.kind_of(entry.merged.line.text()) }

spec fn Grouper.suspect_of(self, entry: TimelineEntry) -> Suspect? {
  :error(sources) = entry.role else return none
  @suspects.look_up(entry.merged.line.text(), sources.last)
}

// Whether the entry begins a chain that leads to a note, and none of them is about another step's
// file.
spec fn Grouper.is_chain_of(self, diagnostic: OpenDiagnostic, entry: TimelineEntry) -> Bool {
  entry.role is :error(sources) and entry.leads_to is some(:note(lines)) and every line in lines {
    not is_another_steps(diagnostic, @suspects.look_up(line, sources.last))
  }
}

spec fn is_open_at(open: OpenDiagnostic, entry: TimelineEntry) -> Bool {
  entry.merged.line.began.at - open.last_line_at < 1s.micros()
}

spec fn awaits_error(open: OpenDiagnostic) -> Bool {
  open.stage.is_unbroken() and open.expects is :headline
}

// Whether the file is that of a step other than this diagnostic's. Its template's doesn't count,
// nor does the one that its chain led to.
spec fn is_another_steps(open: OpenDiagnostic, file: Suspect?) -> Bool {
  open.blame.suspect is some(ours)
    and file is some(theirs)
    and ours.step != theirs.step
    and file != open.template
    and file != open.included
}
