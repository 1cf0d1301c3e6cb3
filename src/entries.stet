// The layout that libraries and vocabularies share. An entry begins at the start of a line, and
// goes on through the indented lines below it. `#` begins a comment.
import scan

pub data Location { file: Text, line: Int }

pub fn Location.text(self) -> Text { "{@file}:{@line}" }

// Something in a file that couldn't be read.
pub data Mistake { location: Location, column: Int, message: Text }

pub fn Mistake.text(self) -> Text { "{@location.text()}:{@column}: {@message}" }

// Passes each entry to `handle`, and returns the mistakes that it finds in all of them. A line that
// begins with one of the `keywords` can't continue an entry, and is a mistake if it would.
pub fn each_entry(
  file: Str,
  text: Str,
  handle: fn(Location, scan.Scanner) fails scan.ParseError,
  keywords: [Str] = [],
) -> List<Mistake> {
  var mistakes = List<Mistake>()
  for entry in split_entries(text, keywords) {
    if entry.indented_keyword is some(keyword) {
      mistakes.push(Mistake {
        location: Location { file, line: entry.line },
        column: entry.text.size - entry.text.trim_start().size + 1,
        message: "`{keyword}` begins an entry, so it can't be indented",
      })

      continue
    }

    handle(Location { file, line: entry.line }, scan.new(entry.text.trim_end())) catch e {
      location = Location { file, line: entry.line + e.line - 1 }
      mistakes.push(Mistake { location, column: e.column, message: e.message })
    }
  }

  mistakes
}

type Entry { line: Int, text: Text, indented_keyword: Text? = none }

fn split_entries(text: Str, keywords: [Str]) -> List<Entry> {
  var entries = List<Entry>()
  with_line_feeds = text.replace("\r\n", "\n").replace("\r", "\n")
  for index, line in with_line_feeds.trim_prefix("\u{feff}").lines() {
    (code, _) = line.cut('#')
    if code.is_blank() or code[0].is_space() {
      if edit entries.last() is some(entry) {
        if code.words().first() is some(word) and keywords.has(word) {
          entries.push(Entry { line: index + 1, text: code, indented_keyword: word })
        } else {
          entry.text.add("\n{code}")
        }

        continue
      }
    }

    if not code.is_blank() { entries.push(Entry { line: index + 1, text: code }) }
  }

  entries
}

// Consumes and returns the next run of characters that aren't spaces, stopping early at `(` or `:`.
pub fn eat_name(edit input: scan.Scanner) -> Text {
  _ = input.skip_to_token()
  input.eat_chars_while(c => not c.is_space() and c is not '(' | ':')
}
