// Runs random programs that are full of calls, and compares their reports with one that's worked
// out slowly from a list of all their warnings.
import bittracker { Depth, Finding, Options, Report, Site, Source, Warning }
import random { Rng }
import ./helpers { pick, start }

const routines: List<Text> = ["a", "b", "c", "d"]

// r9 limits how deep the calls go. Frames and blocks leave their bytes at the start of memory.
fn random_program(edit rng: Rng) -> Text {
  var text = "fill 0, 0, 40\nmov r9, 11\ncall a\ncall b\nfree 1\n"
  for routine in routines {
    text.add("{routine}: beq r9, 0, .end\nsub r9, r9, 1\n")
    for n in 0..6 {
      (register, at, size) = (rng.below(3), rng.below(48), 1 + rng.below(16))
      text.add(match rng.below(11) {
        0 | 1 | 2 => "call {pick(edit rng, routines)}\n"
        3 => "enter {size}\ncopy {at}, sp, {size}\n"
        4 => "alloc r4, {size}\ncopy {at}, r4, {size}\n"
        5 => "mov r5, 2\n.m{n}: alloc r4, 8\ncopy r5, r4, 1\nsub r5, r5, 1\nbne r5, 0, .m{n}\nwrite 0, 9\n"
        6 => "load8 r{register}, [{at}]\n"
        7 => "beq r{register}, 1, .end\n"
        8 => "write r{register}, 8\n"
        else => "write {at}, {size}\n"
      })
    }

    text.add("add r9, r9, 1\n.end: ret\n")
  }

  text
}

data Rule { use: Text, used_in: Text, made_in: Text }

fn random_rules(edit rng: Rng) -> List<Rule> {
  List.filled_by(rng.below(4), _ => Rule {
    use: pick(edit rng, ["*", "branch", "address", "output"]),
    used_in: pick(edit rng, routines + ["*", "nowhere"]),
    made_in: pick(edit rng, routines + ["*", "*"]),
  })
}

fn maker_of(source: Source) -> Site? {
  if source is :frame(region) | :block(region) { region.site } else { none }
}

fn names_for(site: Site?) -> List<Text> {
  Site { place, called_from, .. } = site else return ["*"]
  (called_from.map(call => call.routine) + [place.routine, "*"]).filter_map(name => name)
}

fn Rule.hides(self, warning: Warning, source: Source) -> Bool {
  (@use == "*" or @use == warning.use.name)
    and names_for(warning.site).has(@used_in)
    and names_for(maker_of(source)).has(@made_in)
}

fn agree(one: Site, other: Site, depth: Depth) -> Bool {
  one.place == other.place
    and one.called_from.first_items(depth) == other.called_from.first_items(depth)
}

fn belongs(first: Warning, warning: Warning, source: Source, depth: Depth) -> Bool {
  first.use == warning.use
    and agree(first.site, warning.site, depth)
    and match (maker_of(first.sources[0]), maker_of(source)) {
      (some(one), some(other)) => agree(one, other, depth)
      else => first.sources[0] == source
    }
}

// Once a suppression matches one of the sources that meet, they all count.
fn as_counted(warning: Warning, rules: [Rule]) -> Warning {
  plain = Warning { ..warning, suspects: [], suspect_bytes: [] }
  if not warning.suspects.any(from => rules.any(rule => rule.hides(warning, from))) { return plain }
  Warning { ..plain, sources: warning.suspects, bytes: warning.suspect_bytes }
}

fn plain_findings(warnings: [Warning], rules: [Rule], depth: Depth) -> List<Finding> {
  var firsts = List<Warning>()
  for warning in warnings {
    for at, source in warning.sources {
      if rules.any(rule => rule.hides(warning, source)) { continue }
      if firsts.any(first => belongs(first, warning, source, depth)) { continue }
      firsts.push(Warning {
        ..warning,
        sources: [source],
        bytes: warning.bytes.get(at).map(bytes => [bytes]) else [],
      })
    }
  }

  firsts.map(first => Finding {
    first,
    count: warnings.count(
      warning => warning.sources.any(
        source => belongs(first, warning, source, depth)
          and not rules.any(rule => rule.hides(warning, source))
      )
    ),
  })
}

const total_steps = 600

// Runs up to the total, or to a halt or a fault, with a pause after each `stride` steps.
fn run(source: Str, stride: Size, edit report: Report) -> List<Warning> {
  var machine = start(source, Options { stack_size: 4096, heap_size: 8192 })
  var warnings = List<Warning>()
  while machine.steps < total_steps {
    status = machine.run(
      warning => {
        report.add(warning)
        warnings.push(warning)
      },
      min(stride, total_steps - machine.steps),
    ) catch _ {
      break
    }

    if status is :halted { break }
  }

  warnings
}

test "a report has every source that isn't hidden, and is the same however the run is paused" {
  var rng = random.new(each(0..200))
  (source, rules, depth) = (random_program(edit rng), random_rules(edit rng), Depth(rng.below(9)))
  suppressions = rules.map(rule => "{rule.use} {rule.used_in} {rule.made_in}").join("\n")
  var report = Report.new(suppressions, depth)
  given = run(source, total_steps, edit report)
  warnings = given.map(warning => as_counted(warning, rules))

  expect report.findings() == plain_findings(warnings, rules, depth)
  expect report.warning_count == warnings.size
  expect report.suppressed_count == warnings.count(
    warning => warning.sources.all(from => rules.any(rule => rule.hides(warning, from)))
  )

  for at, rule in rules {
    expect report.unused_suppressions().has(at + 1)
      != warnings.any(warning => warning.sources.any(from => rule.hides(warning, from)))
  }

  for stride in [1, 2 + rng.below(40)] {
    var paused = Report.new(suppressions, depth)
    expect run(source, stride, edit paused) == given
    expect paused.findings() == report.findings() and "{paused}" == "{report}"
  }
}
