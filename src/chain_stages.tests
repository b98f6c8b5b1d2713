fn stages_of(lines: [Str]) -> List<Stage> {
  var stage = Stage.outside, all = List<Stage>()
  for line in lines {
    stage = stage.after(line, error_lines.kind_of(line))
    all.push(stage)
  }

  all
}

test "a chain goes through its links, its scopes and any other lines, to an error or a note" {
  lines = [
    "In file included from a.h:1,",
    "                 from a.c:2:",
    each("b.h: In instantiation of 'f':", "    inlined from 'g' at a.c:5:4:"),
    each("a.c:4:2:   required from here", "  1 | x"),
    each("b.h:3:5: error: no", "b.h:3:5: note: here"),
  ]
  expect stages_of(lines) == [:opening, :link, :scope, :detour, :outside]
}

test "a line that looks like a link only is one right after another" {
  expect stages_of(["  from x import y"]) == [:outside]
  expect stages_of(["In file included from a.h:1:", "a.h: In function 'f':", " from a.c:2:"])
    == [:opening, :scope, :scope]
}
