import scan
import ./notation
import ./terms { Statement }

pub fn parsed(text: Str) -> Statement { notation.read_statement(scan.new(text)).statement }
