// Writes what `--record` prints: the entries that would accept the findings.
import ./accepted
import ./findings { Findings }

pub fn write_record(found: Findings) -> Text {
  claim every finding in found.shown {
    if finding.kind.can_be_accepted {
      result.contains(accepted.entry_line(finding.kind, finding.lemma))
    }
  }

  var text = ""
  for finding in found.shown {
    if finding.kind.can_be_accepted { text.add(accepted.entry_line(finding.kind, finding.lemma)) }
  }

  text
}
