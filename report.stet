// Collects a machine's warnings into a report, with one finding for each bug.
import ./chain { max_calls }
import ./messages { Site, Source, Use, Warning }
import ./offsets { Offsets }
import ./suppression { Suppression, SuppressionError }

// How many of the innermost calls have to agree for two sources to share a finding.
pub type Depth = Int where 0 <= it <= max_calls

// `count` is how many warnings had a source that belongs here. `first` is the first of them, with
// only its first such source.
pub data Finding { count: Int, first: Warning }

pub type Report {
  depth: Depth,
  suppressions: List<Suppression>,
  used_lines: Set<Int> = Set(),  // Those of the suppressions that have matched a source.
  by_bug: Map<Bug, Finding> = Map(),
  pub readonly warning_count: Int = 0,     // This includes the suppressed ones.
  pub readonly suppressed_count: Int = 0,  // The warnings whose sources were all hidden.
}
  // A finding shows a source of the bug that it counts.
  claim every bug, finding in @by_bug {
    finding.count > 0 and bug.is_shown_by(finding.first, @depth)
  }

// What the sources of one finding have in common.
type Bug { use: Use, used_at: Lines, maker: Maker }
type Maker = register(Int) | unreserved | instruction(Lines)

// A line has at most one instruction, so it can stand for it.
type Lines { instruction: Int, calls: List<Int> }

// `suppressions` has one on each line, as README.md describes.
pub fn Report.new(suppressions: Str = "", depth: Depth = 3) -> Report fails SuppressionError {
  Report { depth, suppressions: suppression.parse(suppressions) }
}

// Call this with each warning that `Machine.run` gives. If a suppression matches any of its
// suspects, they all count as its sources, so that none is hidden along with that one.
pub fn Report.add(edit self, warning: Warning) {
  spec sources = (old self).sources_that_count(warning)

  // No bug gets lost.
  claim every source in warning.sources { @accounts_for(old self, warning, source) }

  // Not even behind a source that's hidden.
  claim if any hidden in warning.suspects { @hides(warning, hidden) } {
    every suspect in warning.suspects { @accounts_for(old self, warning, suspect) }
  }

  // A finding counts the warning once if it has a source that isn't hidden, and otherwise not at
  // all.
  claim every bug: Bug {
    @count_of(bug) == (old self).count_of(bug) + Int(@counts_for(bug, warning, sources))
  }

  claim @keeps_findings_of(old self)
  claim @depth == old @depth and @suppressions == old @suppressions
  claim @warning_count == old @warning_count + 1
  claim @suppressed_count
    == old @suppressed_count + Int(every source in sources { @hides(warning, source) })

  if @hides_a_suspect(warning) {
    // A machine's suspects begin with its sources, and counting one again changes nothing. But an
    // importer can build or edit a Warning, and no source of that one may get lost either.
    @count(warning, warning.suspects + warning.sources, warning.suspect_bytes + warning.bytes)
  } else {
    @count(warning, warning.sources, warning.bytes)
  }
}

fn Report.hides_a_suspect(self, warning: Warning) -> Bool {
  claim result == any suspect in warning.suspects { @hides(warning, suspect) }

  warning.suspects.any(suspect => @suppressions.any(rule => rule.matches(warning, suspect)))
}

// Adds a warning as one that has these sources.
fn Report.count(edit self, warning: Warning, sources: [Source], bytes: [Offsets]) {
  claim every source in sources { @accounts_for(old self, warning, source) }
  claim every bug: Bug {
    @count_of(bug) == (old self).count_of(bug) + Int(@counts_for(bug, warning, sources))
  }

  claim @keeps_findings_of(old self)
  claim @depth == old @depth and @suppressions == old @suppressions
  claim @warning_count == old @warning_count + 1
  claim @suppressed_count
    == old @suppressed_count + Int(every source in sources { @hides(warning, source) })

  var counted = Set<Bug>()
  for at, source in sources {
    invariant every bug: Bug { counted.has(bug) == @counts_for(bug, warning, sources[..at]) }

    invariant every bug: Bug {
      @count_of(bug) == (old self).count_of(bug) + Int(counted.has(bug))
    }

    invariant every earlier in sources[..at] {
      @hides(warning, earlier) or any bug in counted { bug.has(warning, earlier, @depth) }
    }

    invariant every bug in counted { @by_bug.has(bug) }
    invariant @keeps_findings_of(old self)

    if @suppress(warning, source) { continue }

    bug = bug_of(warning, source, @depth)
    if not counted.add(bug) { continue }

    if edit @by_bug.get(bug) is some(finding) {
      finding.count += 1
    } else {
      @by_bug[bug] = Finding { count: 1, first: with_one_source(warning, source, bytes.get(at)) }
    }
  }

  @warning_count += 1
  if counted.is_empty() { @suppressed_count += 1 }
}

// Returns whether the source is hidden. Every suppression that matches it counts as used.
fn Report.suppress(edit self, warning: Warning, source: Source) -> Bool {
  claim result == @hides(warning, source)

  var is_hidden = false
  for rule in @suppressions {
    if rule.matches(warning, source) {
      is_hidden = true
      _ = @used_lines.add(rule.line)
    }
  }

  is_hidden
}

// In order of first appearance.
pub fn Report.findings(self) -> List<Finding> { @by_bug.values() }

// The line of each suppression that has matched no source so far.
pub fn Report.unused_suppressions(self) -> List<Int> {
  @suppressions.map(rule => rule.line).filter(line => not @used_lines.has(line))
}

Finding is Shown {
  fn text(self) -> Text { "{@count}x, first at step {@first.step}: {@first}" }
}

Report is Shown {
  fn text(self) -> Text {
    var text = ""
    for _, finding in @by_bug { text.add("{finding}\n") }
    text.add(
      "warnings: {@warning_count}, suppressed: {@suppressed_count}, findings: {@by_bug.size}"
    )
    for line in @unused_suppressions() { text.add("\nunused suppression at line {line}") }
    text
  }
}

fn bug_of(warning: Warning, source: Source, depth: Depth) -> Bug {
  claim every bug: Bug { bug.has(warning, source, depth) == (bug == result) }

  maker: Maker = match source {
    :register(number) => :register(number)
    :unreserved => :unreserved
    :frame(region) | :block(region) => :instruction(lines_of(region.site, depth))
  }

  Bug { use: warning.use, used_at: lines_of(warning.site, depth), maker }
}

fn lines_of(site: Site, depth: Depth) -> Lines {
  Lines {
    instruction: site.place.line,
    calls: site.called_from.first_items(depth).map(call => call.line),
  }
}

fn with_one_source(warning: Warning, source: Source, bytes: Offsets?) -> Warning {
  Warning {
    use: warning.use,
    step: warning.step,
    site: warning.site,
    sources: [source],
    bytes: if bytes is some(offsets) { [offsets] } else { [] },
  }
}

// The rest is only for claims.

spec fn Report.hides(self, warning: Warning, source: Source) -> Bool {
  any rule in @suppressions { rule.covers(warning, source) }
}

spec fn Report.sources_that_count(self, warning: Warning) -> List<Source> {
  if any suspect in warning.suspects { @hides(warning, suspect) } {
    warning.suspects + warning.sources
  } else {
    warning.sources
  }
}

// Whether the source is hidden, or its finding has counted one more warning since `before`.
spec fn Report.accounts_for(self, before: Report, warning: Warning, source: Source) -> Bool {
  @hides(warning, source) or any bug, finding in @by_bug {
    bug.has(warning, source, @depth) and finding.count == before.count_of(bug) + 1
  }
}

spec fn Report.count_of(self, bug: Bug) -> Int { @by_bug.get(bug)?.count else 0 }

spec fn Report.counts_for(self, bug: Bug, warning: Warning, sources: [Source]) -> Bool {
  any source in sources {
    not @hides(warning, source) and bug.has(warning, source, @depth)
  }
}

// Whether the earlier findings are still there, in the same order and with the same first warnings.
spec fn Report.keeps_findings_of(self, before: Report) -> Bool {
  before.by_bug.keys().is_prefix_of(@by_bug.keys())
    and every bug, finding in before.by_bug { @by_bug.get(bug)?.first == finding.first }
}

// Whether a source of a warning belongs to this bug.
spec fn Bug.has(self, warning: Warning, source: Source, depth: Depth) -> Bool {
  @use == warning.use and @used_at.are_of(warning.site, depth) and match source {
    :register(number) => @maker == :register(number)
    :unreserved => @maker == :unreserved
    :frame(region) | :block(region) =>
      @maker is :instruction(lines) and lines.are_of(region.site, depth)
  }
}

spec fn Bug.is_shown_by(self, first: Warning, depth: Depth) -> Bool {
  first.sources is [source] and @has(first, source, depth)
}

spec fn Lines.are_of(self, site: Site, depth: Depth) -> Bool {
  @instruction == site.place.line
    and @calls == site.called_from[..min(depth, site.called_from.size)].map(call => call.line)
}
