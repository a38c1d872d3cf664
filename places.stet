// Reads a file of JSON, and says where any mistake is. A json.Error does that by itself, except in
// three cases:
// - Half of a surrogate pair has its whole path hidden, or has none if it's in an outermost name.
// - Any other mistake in an entry has `*` in its path for each name that comes from the file.
// - A file that isn't UTF-8 has no place at all.
//
// The first two get their names from the file itself. The error's `path` won't do, since that cuts
// a name at 100 bytes and keeps its escapes, and its dots can't be told from those in a name.

import json { Json }
import scan

// A mistake whose place, such as "parts.BLT-8.cost, line 5", has names that come from the file.
pub data NamedMistake { place: Text, error: json.Error }

pub fn decode<T: Json + Owned>(source: [u8]) -> T fails NamedMistake | json.Error {
  json.decode_strict<T>(source) catch error {
    if half_pair_offset(error, source) is some(offset) {
      fail NamedMistake { place: steps_to(source, offset).join("."), error }
    }

    if error.logged_path().has('*') {
      fail NamedMistake { place: with_names(error, source), error }
    }

    if error.cause == :not_json and source.find_invalid_utf8() is some(offset) {
      fail with_bad_byte(error, source, offset)
    }

    fail error
  }
}

// Half of a surrogate pair is the only invalid thing that starts at a backslash.
fn half_pair_offset(error: json.Error, source: [u8]) -> Size? {
  offset = try error.offset
  if error.cause == :invalid and source.get(offset) == '\\' { offset } else { none }
}

// Adds the place of the first byte that isn't UTF-8, counted as for a syntax error.
fn with_bad_byte(error: json.Error, source: [u8], offset: Size) -> json.Error {
  valid = source[..offset].utf8() else panic("the bytes before the first bad one are valid")
  before = valid.trim_prefix("\u{feff}")
  position = scan.position(before, before.size)
  place: LogLine = if position.line == 1 {
    "byte {before.size}"
  } else {
    "line {position.line}, column {position.column}"
  }

  json.Error { ..error, reason: "{error.reason}, but has an encoding error at {place}", offset }
}

// The error's path and any line number, with a name in place of each `*`.
fn with_names(error: json.Error, source: [u8]) -> Text {
  // A syntax error has no path, so this is valid JSON as far as the value or name that's refused.
  steps = steps_to(source, error.offset else panic("a value that's refused has an offset"))
  (path, line) = error.logged_path().cut(',')

  var named = List<Text>()
  for at, step in path.split('.').list() {
    named.push(if step.has('*') { steps[at] } else { step })
  }

  named.join(".") + if line is some(text) { ",{text}" } else { "" }
}

// How far an object or an array has been read. A member's name is as it's written, in quotes.
type Level = before_name | member([u8]) | item(Size)

// The steps that lead to a byte of valid JSON, such as ["replacements", "ALT-200[2]", "quantity"].
fn steps_to(source: [u8], offset: Size) -> List<Text> {
  var steps = List<Text>()
  for level in levels_at(source, offset) {
    match level {
      :before_name => {}
      :member(quoted) => steps.push(json.unquote(quoted.utf8_lossy()) else panic("a name is valid"))
      :item(index) => steps[steps.size - 1].add("[{index}]")
    }
  }

  steps
}

// The objects and arrays that are open at a byte, outermost first.
fn levels_at(source: [u8], offset: Size) -> List<Level> {
  var levels = List<Level>(), at = 0
  while at < offset {
    end = if source[at] == '"' { string_end(source, at) } else { at + 1 }
    match (source[at], levels.last()) {
      ('{', _) => levels.push(:before_name)
      ('[', _) => levels.push(:item(0))
      ('}' | ']', _) => levels.pop()
      ('"', some(:before_name)) => levels[levels.size - 1] = :member(source[at..end])
      (',', some(:member(_))) => levels[levels.size - 1] = :before_name
      (',', some(:item(index))) => levels[levels.size - 1] = :item(index + 1)
      else => {}
    }

    at = end
  }

  levels
}

// The position just after the closing quote.
fn string_end(source: [u8], opening: Int) -> Int {
  var at = opening + 1
  while source[at] != '"' {
    at += if source[at] == '\\' { 2 } else { 1 }
  }

  at + 1
}
