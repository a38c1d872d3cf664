// Says where in a file a json.Error is. The error's own message has `*` for each name that comes
// from the file. Its `path` won't do either, since that cuts a name at 100 bytes and keeps its
// escapes, and its dots can't be told from those in a name.

import json
import scan

// The error for a file that isn't UTF-8 has no place, so this adds the first bad byte's, counted as
// for a syntax error. Any other error stays as it is.
pub fn with_bad_byte(error: json.Error, source: [u8]) -> json.Error {
  if error.cause != :not_json { return error }
  offset = source.find_invalid_utf8() else return error

  valid = source[..offset].utf8() else panic("the bytes before the first bad one are valid")
  before = valid.trim_prefix("\u{feff}")
  position = scan.position(before, before.size)
  place: LogLine = if position.line == 1 {
    "byte {before.size}"
  } else {
    "line {position.line}, column {position.column}"
  }

  json.Error { ..error, reason: "{error.reason}, but has an encoding error at {place}", offset }
}

// The error's place and any line number, with the names put in. This is none if it hides no name.
pub fn with_names(error: json.Error, source: [u8]) -> Text? {
  // Half of a surrogate pair is the only invalid thing that starts at a backslash. Its whole path
  // is hidden, or is empty if it's in one of the outermost names.
  is_half_pair = error.cause == :invalid and error.offset is some(at) and source.get(at) == '\\'
  logged = error.logged_path()
  if not is_half_pair and not logged.has('*') { return none }

  // A syntax error has no path, so this is valid JSON as far as the value or name that's refused.
  steps = steps_to(source, error.offset else panic("a value that's refused has an offset"))
  if is_half_pair { return steps.join(".") }

  (path, line) = logged.cut(',')
  var named = List<Text>()
  for at, step in path.split('.').list() {
    named.push(if step.has('*') { steps[at] } else { step })
  }

  named.join(".") + if line is some(text) { ",{text}" } else { "" }
}

// How far an object or an array has been read. A member's name is as it's written, in quotes.
type Level = before_name | member([u8]) | item(Size)

// The steps that lead to a byte of valid JSON, such as ["replacements", "ALT-200[2]", "quantity"].
fn steps_to(source: [u8], offset: Size) -> List<Text> {
  var steps = List<Text>()
  for level in levels_at(source, offset) {
    match level {
      :before_name => {}
      :member(quoted) => steps.push(json.unquote(quoted.utf8_lossy()) else panic("a name is valid"))
      :item(index) => steps[steps.size - 1].add("[{index}]")
    }
  }

  steps
}

// The objects and arrays that are open at a byte, outermost first.
fn levels_at(source: [u8], offset: Size) -> List<Level> {
  var levels = List<Level>(), at = 0
  while at < offset {
    end = if source[at] == '"' { string_end(source, at) } else { at + 1 }
    match (source[at], levels.last()) {
      ('{', _) => levels.push(:before_name)
      ('[', _) => levels.push(:item(0))
      ('}' | ']', _) => levels.pop()
      ('"', some(:before_name)) => levels[levels.size - 1] = :member(source[at..end])
      (',', some(:member(_))) => levels[levels.size - 1] = :before_name
      (',', some(:item(index))) => levels[levels.size - 1] = :item(index + 1)
      else => {}
    }

    at = end
  }

  levels
}

// The position just after the closing quote.
fn string_end(source: [u8], opening: Int) -> Int {
  var at = opening + 1
  while source[at] != '"' {
    at += if source[at] == '\\' { 2 } else { 1 }
  }

  at + 1
}
