// Rules that hide known sources of warnings from a report.
import ./messages { Site, Source, Use, Warning }

// A field that's none was written as `*`.
pub data Suppression { line: Int, use: Use?, used_in: Text?, made_in: Text? }

pub type SuppressionMistake = unknown_use | word_count

// `text` is the part of the line that's wrong.
pub data SuppressionError { line: Int, text: Text, mistake: SuppressionMistake }

SuppressionError is Shown {
  fn text(self) -> Text {
    problem = match @mistake {
      :unknown_use => "isn't branch, address, output or *"
      :word_count => "isn't three words: a use, a routine that used the bit and one that made it"
    }

    "suppression at line {@line}: `{@text}` {problem}"
  }
}

// Reads one suppression from each line. Fails at the first mistake that it finds.
pub fn parse(source: Str) -> List<Suppression> fails SuppressionError {
  var suppressions = List<Suppression>()
  for index, written in source.lines() {
    (line, text) = (index + 1, written.cut(';').0.trim())
    if text.is_empty() { continue }

    [kind, used_in, made_in] = text.words().list()
      else fail SuppressionError { line, text, mistake: :word_count }
    use = Use.from_name(kind)
    if use is none and kind != "*" {
      fail SuppressionError { line, text: kind, mistake: :unknown_use }
    }

    suppressions.push(Suppression {
      line,
      use,
      used_in: routine_of(used_in),
      made_in: routine_of(made_in),
    })
  }

  suppressions
}

fn routine_of(word: Str) -> Text? {
  if word == "*" { none } else { word }
}

pub fn Suppression.matches(self, warning: Warning, source: Source) -> Bool {
  claim result == @covers(warning, source)

  if @use is some(use) and use != warning.use { return false }
  if @used_in is some(routine) and not runs_under(warning.site, routine) { return false }

  routine = @made_in else return true
  match source {
    :register(_) | :unreserved => false
    :frame(region) | :block(region) => runs_under(region.site, routine)
  }
}

fn runs_under(site: Site, routine: Text) -> Bool {
  site.place.routine == routine or site.called_from.any(call => call.routine == routine)
}

// What it means to match a source, as README.md says.
pub spec fn Suppression.covers(self, warning: Warning, source: Source) -> Bool {
  (@use is none or @use == warning.use)
    and (@used_in is none or lies_in(warning.site, @used_in))
    and (@made_in is none or source is :frame(made) | :block(made) and lies_in(made.site, @made_in))
}

spec fn lies_in(site: Site, routine: Text?) -> Bool {
  site.place.routine == routine or any call in site.called_from { call.routine == routine }
}
