// The layout that libraries and vocabularies share. An entry begins at the start of a line, and
// goes on through the indented lines below it. `#` begins a comment.
import scan

pub data Location { file: Text, line: Int }

pub fn Location.text(self) -> Text { "{@file}:{@line}" }

// Something in a file that couldn't be read.
pub data Mistake { location: Location, column: Int, message: Text }

pub fn Mistake.text(self) -> Text { "{@location.text()}:{@column}: {@message}" }

// Passes each entry to `handle`, and returns the mistakes that it finds in all of them. A line
// whose first word is one of the `keywords` begins an entry even if it's indented.
pub fn each_entry(
  file: Str,
  text: Str,
  handle: fn(Location, scan.Scanner) fails scan.ParseError,
  keywords: [Str] = [],
) -> List<Mistake> {
  var mistakes = List<Mistake>()
  for block in split_blocks(text, keywords) {
    handle(Location { file, line: block.line }, scan.new(block.text.trim_end())) catch e {
      location = Location { file, line: block.line + e.line - 1 }
      mistakes.push(Mistake { location, column: e.column, message: e.message })
    }
  }

  mistakes
}

// An entry's text without its comments, and the line where it begins.
type Block { line: Int, text: Text }

fn split_blocks(text: Str, keywords: [Str]) -> List<Block> {
  var blocks = List<Block>()
  with_line_feeds = text.replace("\r\n", "\n").replace("\r", "\n")
  for index, line in with_line_feeds.trim_prefix("\u{feff}").lines() {
    (code, _) = line.cut('#')
    if is_continuation(code, keywords) and edit blocks.last() is some(block) {
      block.text.add("\n{code}")
    } else if not code.is_blank() {
      blocks.push(Block { line: index + 1, text: code })
    }
  }

  blocks
}

fn is_continuation(code: Str, keywords: [Str]) -> Bool {
  if code.is_blank() { return true }
  code[0].is_space() and not (code.words().first() is some(word) and keywords.has(word))
}

// Consumes and returns the next run of characters that aren't spaces, stopping early at `(` or `:`.
pub fn eat_name(edit input: scan.Scanner) -> Text {
  _ = input.skip_to_token()
  input.eat_chars_while(c => not c.is_space() and c is not '(' | ':')
}
