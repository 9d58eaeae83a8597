// Cuts a report down to the layers that were asked for. The whole bin is assessed first, since the
// verdict and a late start's warning depend on the other layers too.
import ./assessment { Assessment }
import ./bin { Outlook }
import ./names { name_key }
import ./warnings { Warning }

// The rows and warnings that a report shows, and the assessment that they're from.
pub type Excerpt {
  pub readonly whole: read Assessment,
  pub readonly outlooks: List<read Outlook>,
  pub readonly warnings: List<Warning>,
  pub readonly hidden_with_warnings: Set<Text>,  // the layers, by name
}

// With no names, every layer is shown. Returns none if that leaves no row.
pub fn cut_down(whole: Assessment, names: [Text]) -> Excerpt? {
  from whole
  claim (result is not none) == whole.outlooks.any(one => is_asked_for(one.layer.name, names))

  // The named layers keep all of their figures and warnings, in order, and the bin isn't changed.
  claim if result is some(shown) {
    shown.whole == whole
      and shown.outlooks == whole.outlooks.filter(one => is_asked_for(one.layer.name, names))
      and shown.warnings == whole.warnings.filter(warning => is_asked_for(warning.layer, names))
  }

  // No warning of any kind goes unmentioned, whichever layer it's in.
  claim if result is some(shown) {
    every warning in whole.warnings {
      shown.warnings.has(warning) or shown.hidden_with_warnings.has(warning.layer)
    }
  }

  keys = Set.of(names.map(name => name_key(name)))
  var outlooks = List<read Outlook>()
  for at, outlook in whole.outlooks {
    invariant outlooks == whole.outlooks[..at].filter(one => is_asked_for(one.layer.name, names))

    if is_chosen(outlook.layer.name, keys) { outlooks.push(outlook) }
  }

  var warnings = List<Warning>(), hidden_with_warnings = Set<Text>()
  for at, warning in whole.warnings {
    invariant warnings == whole.warnings[..at].filter(one => is_asked_for(one.layer, names))

    if is_chosen(warning.layer, keys) {
      warnings.push(warning)
    } else {
      hidden_with_warnings.add(warning.layer)
    }
  }

  if outlooks.is_empty() {
    none
  } else {
    Excerpt { whole, outlooks, warnings, hidden_with_warnings }
  }
}

spec fn is_asked_for(layer: Text, names: [Text]) -> Bool {
  names.is_empty() or any name in names { name_key(name) == name_key(layer) }
}

fn is_chosen(layer: Str, keys: Set<Text>) -> Bool { keys.is_empty() or keys.has(name_key(layer)) }
