// Collects a machine's warnings into a report, with one finding for each bug.
import ./report { Site, Source, Use, Warning }
import ./suppression { Suppression, SuppressionError }

// How many of the innermost calls have to agree for two sources to share a finding.
pub type Depth = Int where 0 <= it <= 8

// `count` is how many warnings had a source that belongs here. `first` is the first of them, with
// only its first such source.
pub data Finding { count: Int, first: Warning }

pub type Report {
  depth: Depth,
  suppressions: List<Suppression>,
  used_lines: Set<Int> = Set(),  // Those of the suppressions that have matched a source.
  by_bug: Map<Bug, Finding> = Map(),
  pub readonly warning_count: Int = 0,     // This includes the suppressed ones.
  pub readonly suppressed_count: Int = 0,  // The warnings whose sources were all hidden.
}

// What the sources of one finding have in common.
type Bug { use: Use, used_at: Lines, maker: Maker }
type Maker = register(Int) | unreserved | instruction(Lines)

// A line has at most one instruction, so it can stand for it.
type Lines { instruction: Int, calls: List<Int> }

// `suppressions` has one on each line, as README.md describes.
pub fn Report.new(suppressions: Str = "", depth: Depth = 3) -> Report fails SuppressionError {
  Report { depth, suppressions: suppression.parse(suppressions) }
}

// Call this with each warning that `Machine.run` gives.
pub fn Report.add(edit self, warning: Warning) {
  var counted = Set<Bug>()
  for at, source in warning.sources {
    if @suppress(warning, source) { continue }

    bug = bug_of(warning, source, @depth)
    if counted.has(bug) { continue }

    @by_bug.get_or_insert_by(bug, () => Finding {
      count: 0,
      first: with_one_source(warning, at),
    }).count += 1

    _ = counted.add(bug)
  }

  @warning_count += 1
  if counted.is_empty() { @suppressed_count += 1 }
}

// Returns whether the source is hidden. Every suppression that matches it counts as used.
fn Report.suppress(edit self, warning: Warning, source: Source) -> Bool {
  var is_hidden = false
  for rule in @suppressions {
    if rule.matches(warning, source) {
      is_hidden = true
      _ = @used_lines.add(rule.line)
    }
  }

  is_hidden
}

// In order of first appearance.
pub fn Report.findings(self) -> List<Finding> { @by_bug.values() }

// The line of each suppression that has matched no source so far.
pub fn Report.unused_suppressions(self) -> List<Int> {
  @suppressions.map(rule => rule.line).filter(line => not @used_lines.has(line))
}

Finding is Shown {
  fn text(self) -> Text { "{@count}x, first at step {@first.step}: {@first}" }
}

Report is Shown {
  fn text(self) -> Text {
    var text = ""
    for _, finding in @by_bug { text.add("{finding}\n") }
    text.add(
      "warnings: {@warning_count}, suppressed: {@suppressed_count}, findings: {@by_bug.size}"
    )
    for line in @unused_suppressions() { text.add("\nunused suppression at line {line}") }
    text
  }
}

fn bug_of(warning: Warning, source: Source, depth: Depth) -> Bug {
  maker: Maker = match source {
    :register(number) => :register(number)
    :unreserved => :unreserved
    :frame(region) | :block(region) => :instruction(lines_of(region.site, depth))
  }

  Bug { use: warning.use, used_at: lines_of(warning.site, depth), maker }
}

fn lines_of(site: Site, depth: Depth) -> Lines {
  Lines {
    instruction: site.place.line,
    calls: site.called_from.first_items(depth).map(call => call.line),
  }
}

fn with_one_source(warning: Warning, at: Int) -> Warning {
  Warning {
    use: warning.use,
    step: warning.step,
    site: warning.site,
    sources: [warning.sources[at]],
    bytes: if warning.bytes.get(at) is some(bytes) { [bytes] } else { [] },
  }
}
