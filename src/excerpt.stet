// Cuts a report down to the layers that were asked for. The whole bin is assessed first, since the
// verdict and a late start's warning depend on the other layers too.
import unicode
import ./assessment { Assessment }
import ./bin { Outlook }
import ./warnings { Warning }

// The rows and warnings that a report shows, and the assessment that they're from.
pub type Excerpt {
  pub readonly whole: read Assessment,
  pub readonly outlooks: List<read Outlook>,
  pub readonly warnings: List<Warning>,
  pub readonly doubtful: Set<Text>,  // layers left out that have a gap, or a row beyond the table
}

// With no names, every layer is shown. Returns none if that leaves no row.
pub fn cut_down(whole: Assessment, names: [Text]) -> Excerpt? {
  from whole

  keys = Set.of(names.map(name => unicode.name_key(name)))
  var outlooks = List<read Outlook>()
  for one in whole.outlooks {
    if is_chosen(one.layer.name, keys) { outlooks.push(one) }
  }

  if outlooks.is_empty() { return none }

  var doubtful = Set<Text>()
  for warning in whole.warnings {
    if not is_chosen(warning.layer, keys) and warning.concern is not :after_report(_) {
      doubtful.add(warning.layer)
    }
  }

  Excerpt {
    whole,
    outlooks,
    warnings: whole.warnings.filter(warning => is_chosen(warning.layer, keys)),
    doubtful,
  }
}

fn is_chosen(layer: Str, keys: Set<Text>) -> Bool {
  keys.is_empty() or keys.has(unicode.name_key(layer))
}
