// Each cause has one color and one letter on every page, so none depends on color alone.
import extra/tui { Style }
import ../breakdown { Outcome }
import ../night { Verdict }
import ../words

pub const plain = Style {}
pub const muted = Style { dim: true }
pub const heading = Style { bold: true }
pub const warning = Style { color: :red, bold: true }

pub table style_of(outcome: Outcome) -> Style {
  :usable                => Style { color: :green }
  :gears                 => Style { color: :magenta }
  :alignment             => Style { color: :yellow }
  :wind                  => Style { color: :cyan }
  :rough_air             => Style { color: :blue }
  :unexplained           => Style { color: :red }
  :shifting or :unjudged => muted
}

// An exposure's bar is made of its fill, and a spoiled one has its mark too.
pub data Symbols { mark: Str, fill: Str, word: Str }

pub table symbols_of(outcome: Outcome) -> Symbols {
  :usable                => Symbols { mark: "━", fill: "━", word: "usable" }
  :gears                 => Symbols { mark: "G", fill: "─", word: "gear" }
  :alignment             => Symbols { mark: "D", fill: "─", word: "drift" }
  :wind                  => Symbols { mark: "W", fill: "─", word: "wind" }
  :rough_air             => Symbols { mark: "R", fill: "─", word: "rough air" }
  :unexplained           => Symbols { mark: "?", fill: "─", word: "unknown" }
  :shifting or :unjudged => Symbols { mark: "·", fill: "·", word: "unjudged" }
}

// Returns a verdict in a dozen columns or so.
pub fn caption(verdict: Verdict) -> Text {
  outcome = breakdown.outlook(verdict)

  // With its smear, "rough air" would overrun a sketch's card.
  word = if outcome is :rough_air { "rough" } else { symbols_of(outcome).word }
  if outcome is :unjudged {
    word
  } else {
    "{words.arcseconds(verdict.judgment.shape.smear)} {word}"
  }
}

pub const rough_minute_mark = "~"

pub fn jolt_mark(is_gust: Bool) -> (Str, Style) {
  if is_gust { ("≈", Style { color: :cyan, bold: true }) } else { ("!", warning) }
}
