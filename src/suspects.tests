import ./order { Stamp }

fn suspect(line: Str, last_step: Size = 5) -> Size? {
  var steps = Steps.new(), suspects = Suspects.new()
  titles: [Str] = [
    "cc -c lib/util.c -o lib/util.o",
    "cc -c app/util.c -Iapp/x.h",
    "[ 50%] Building C object CMakeFiles/app.dir/parse.c.o",
    "CC fs/open.o",
    "cc -c main.c",
  ]
  for title in titles {
    steps.add(title, Stamp { stream: :out, turn: 0, since: 0, at: 0 })
  }

  suspects.find(line, steps, last_step)?.step
}

test "the whole path is matched first, and then the name" {
  expect suspect("lib/util.c:3:1: error: no") == 1
  expect suspect("app/util.c: In function 'f':") == 2
  expect suspect("../main.c:1: warning: hm") == 5
}

test "a file with no folder isn't taken for a later step's file of the same name" {
  var steps = Steps.new(), suspects = Suspects.new()
  for title in ["g++ -c a.cpp", "g++ -c sub/a.cpp"] {
    steps.add(title, Stamp { stream: :out, turn: 0, since: 0, at: 0 })
  }

  expect suspects.find("a.cpp:4:2:   required from here", steps, 2)?.step == 1
  expect suspects.find("sub/a.cpp:4:2:   required from here", steps, 2)?.step == 2
}

test "a source file is matched with its object file, but a header isn't" {
  expect suspect("/src/parse.c:3:1: fatal error: no") == 3
  expect suspect("fs/open.c:3:1: error: no") == 4
  expect suspect(each("fs/open.h:3:1: error: no", "app/x.h:1:1: error: no")) is none
}

test "an include chain and make's own message name a file too" {
  expect suspect(each("In file included from main.c:1:", "       from main.c:1:")) == 5
  expect suspect("make[1]: *** [Makefile:9: lib/util.o] Error 1") == 1
}

test "a template's error is about the file that required it, and not the templates in between" {
  expect suspect("main.c:4:2:   required from here") == 5
  expect suspect("main.c:4:2:   required from 'void f(T)'") is none
}

test "a step that hadn't begun is never the suspect" {
  expect suspect("main.c:1:1: error: no", last_step: 4) is none
}

test "a test's or a linker's message doesn't blame the step that compiled the file" {
  expect suspect(each("main.c:7: main: Assertion failed.", "main.c:7: undefined reference")) is none
}

fn suspect_among(titles: [Text], file: Str) -> Size? {
  var steps = Steps.new(), suspects = Suspects.new()
  for title in titles {
    steps.add(title, Stamp { stream: :out, turn: 0, since: 0, at: 0 })
  }

  suspects.find("{file}:1:1: error: no", steps, titles.size)?.step
}

test "a file isn't matched with another folder's object file" {
  expect suspect_among(["CC fs/ext4/inode.o", "CC fs/fat/inode.o"], "fs/ext4/inode.c") == 1
}

table Folder | path: Str {
  top        | ""
  lib        | "lib/"
  net        | "net/"
  lib_src    | "lib/src/"
  net_src    | "net/src/"
  net_lib    | "net/lib/"
}

type Tool = make | kbuild | kbuild_elsewhere | object_folder | cmake | cmake_in_each_folder

// How the tool announces a folder's util.c, and what the compiler then calls that file.
fn Tool.spellings(self, folder: Folder) -> (Text, Text) {
  stem = "{folder.path}util"
  match self {
    :make => ("cc -c {stem}.c -o {stem}.o", "{stem}.c")
    :kbuild => ("CC {stem}.o", "{stem}.c")
    :kbuild_elsewhere => ("CC {stem}.o", "../{stem}.c")
    :object_folder => ("CC build/app/{stem}.o", "app/{stem}.c")
    :cmake => ("[ 5%] Building C object CMakeFiles/app.dir/{stem}.c.o", "/project/{stem}.c")
    :cmake_in_each_folder =>
      ("[ 5%] Building C object {folder.path}CMakeFiles/app.dir/util.c.o", "/project/{stem}.c")
  }
}

test "each of several files with one name gets its own step" (tool: Tool, drawn: List<Folder>) {
  files = Set.of(drawn).keys().map(folder => tool.spellings(folder))
  titles = files.map(file => copy file.0)
  for index, file in files { expect suspect_among(titles, file.1) == index + 1 }
}
