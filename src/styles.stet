// The styles of text that the screens share.
import extra/tui { Run, Style }

pub const muted = Style { dim: true }
pub const strong = Style { bold: true }
pub const praise = Style { color: :green, bold: true }
pub const alarm = Style { color: :red, bold: true, reverse: true }

pub type Paragraph = List<Run>

pub fn paragraph(text: Str, style: Style = Style {}) -> Paragraph { [Run { text, style }] }
