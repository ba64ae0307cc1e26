// Runs random programs that mix the garbage of four blocks and then use it, under every choice of
// blocks to suppress. A plain machine finds out which blocks matter, by trying other garbage in
// each.
import bittracker { Report, Warning }
import random { Rng }
import ./helpers { pick, random_garbage, start_beside_plain, words_in }
import ./plain { Plain }

const block_count = 4
const heap_start: u64 = 8192

fn random_mask(edit rng: Rng) -> Int {
  width = pick(edit rng, [1, 2, 4, 8, 8, 32, 64])
  Int.wrap((u64.max_value() >> (64 - width)) <<% pick(edit rng, [0, 0, 1, 4, 8, 16, 56]))
}

// Instruction n makes block n, and some of that block's garbage goes in register n.
fn opening(edit rng: Rng) -> List<Text> {
  var lines = List<Text>.filled(block_count, "alloc r4, 8")
  for n in 0..block_count {
    lines.push("load8 r{n}, [{heap_start + u64(8 * n)}+0]")
    lines.push("and r{n}, r{n}, {random_mask(edit rng)}")
  }

  lines + ["fill 4080, 0, 32"]
}

fn any_step(edit rng: Rng) -> Text {
  mnemonics = words_in("and or xor add sub mul div rem shl shr sar eq lt ltu cmov cmov")
  values = words_in("r0 r1 r2 r3 r0 r1 r2 r3 r0 r1 r2 r3 0 1 3 8 10 256 -1")
  (to, x, y) = ("r{rng.below(4)}", pick(edit rng, values), pick(edit rng, values))
  (at, width) = (4090 + rng.below(8), pick(edit rng, [1, 2, 4, 8]))
  match rng.below(12) {
    0 => "load{width} {to}, [{at}+0]"
    1 => "store{width} [{at}+0], {x}"
    2 => "copy {at}, {4090 + rng.below(8)}, {width}"
    3 => "fill {at}, {x}, {width}"
    else => "{pick(edit rng, mnemonics)} {to}, {x}, {y}"
  }
}

// No garbage meets a copy of itself in these, so none can cancel out.
fn moving_steps(edit rng: Rng) -> List<Text> {
  to = rng.below(4)
  from = (to + 1 + rng.below(3)) % 4
  (at, width) = (4090 + rng.below(8), pick(edit rng, [1, 2, 4, 8]))
  match rng.below(8) {
    0 => ["{pick(edit rng, ["and", "or"])} r{to}, r{to}, {~random_mask(edit rng)}"]
    1 => ["{pick(edit rng, ["shl", "shr"])} r{to}, r{to}, {rng.below(12)}"]
    2 => ["store8 [{at}+0], r{to}", "store1 [{at}+1], 7", "load{width} r{to}, [{at}+0]"]
    else => ["xor r{to}, r{to}, r{from}", "mov r{from}, 0"]
  }
}

fn random_use(edit rng: Rng) -> List<Text> {
  used = "r{rng.below(4)}"
  match rng.below(5) {
    0 => ["print {used}"]
    1 => ["out {used}"]
    2 => ["store8 [4093+0], {used}", "write 4094, 7"]
    3 => ["and {used}, {used}, 1023", "store1 [{used}+0], 0"]
    else => ["and {used}, {used}, {1 << rng.below(12)}", "beq {used}, 0, L0"]
  }
}

// All that the use can change.
fn outcome(lines: [Text], garbage: [u64]) -> (List<u8>, Int, List<u64>) {
  var plain = Plain { registers: [0; 16], sp: heap_start }
  for _ in lines {
    plain.step(lines, at => garbage[Int(at / 8 % 4)].le_bytes()[at % 8], block: 0) catch _ {
      panic("these programs don't fault")
    }
  }

  (plain.output, plain.next, plain.written.keys())
}

fn blocks_that_matter(edit rng: Rng, lines: [Text]) -> Set<Int> {
  var found = Set<Int>()
  for _ in 0..16 {
    garbage = List.filled_by(block_count, _ => random_garbage(edit rng))
    usual = outcome(lines, garbage)
    for block in 0..block_count {
      if found.has(block) { continue }
      var other = copy garbage
      other[block] ^= rng.next()
      if outcome(lines, other) != usual { _ = found.add(block) }
    }
  }

  found
}

fn report_hiding(lines: [Text], hidden: [Int]) -> Report {
  var machine = start_beside_plain(lines)
  var report = Report.new(hidden.map(block => "* * L{block}").join("\n"))
  _ = machine.run(warning => report.add(warning), max_steps: lines.size)
  report
}

fn block_of(warning: Warning) -> Int {
  [:block(region)] = warning.sources else panic("a finding has one block")
  region.site.place.line - 1
}

fn named_in(report: Report) -> Set<Int> {
  Set.of(report.findings().map(finding => block_of(finding.first)))
}

fn every_choice() -> List<List<Int>> {
  List.filled_by(1 << block_count, n => [0, 1, 2, 3].filter(block => ((n >> block) & 1) == 1))
}

test "no suppression hides a block that matters, unless it matches that block" {
  var rng = random.new(each(0..400))
  var lines = opening(edit rng)
  for _ in 0..12 { lines.push(any_step(edit rng)) }
  lines.append(random_use(edit rng))

  mattering = blocks_that_matter(edit rng, lines)
  for hidden in every_choice() {
    report = report_hiding(lines, hidden)
    unmatched = mattering.difference(Set.of(hidden))
    expect unmatched.is_empty() or not report.findings().is_empty()
    expect not named_in(report).has_any(Set.of(hidden))
    for at, block in hidden {
      if not mattering.has(block) { continue }
      expect named_in(report).has_all(unmatched)
      expect not report.unused_suppressions().has(at + 1)
    }
  }
}

test "a block whose garbage was overwritten, masked off or shifted out doesn't count" {
  var rng = random.new(each(1000..1200))
  var lines = opening(edit rng)
  for _ in 0..8 { lines.append(moving_steps(edit rng)) }
  lines.append(random_use(edit rng))

  mattering = blocks_that_matter(edit rng, lines)
  for hidden in every_choice() {
    report = report_hiding(lines, hidden)
    expect mattering.has_all(named_in(report))
    for at, block in hidden {
      expect report.unused_suppressions().has(at + 1) != mattering.has(block)
    }
  }
}
