// Gathers the sources of one warning, from the values that its instruction used.
import ./messages { Site, Use, Warning, source_of }
import ./offsets { Offsets }
import ./program { Program }
import ./value { Origin, Value }

// Most warnings are about one value with no suspects. Its shares already list each origin once, and
// gathering them would add a fifth to the warning's cost.
pub type Culprits = shares_of(read Value) | gathered(Gathering)

pub inline fn Culprits.of(used: Value) -> Culprits {
  if not used.has_suspects() { return :shares_of(used) }

  var gathering = Gathering.new()
  gathering.add(used)
  :gathered(gathering)
}

pub inline fn Culprits.warning(
  self,
  program: Program,
  use: Use,
  step: Int,
  take site: Site,
) -> Warning {
  claim result.use == use and result.step == step and result.site == site

  var warning = Warning { use, step, site, sources: [] }
  match self {
    :shares_of(used) =>
      used.each_share((origin, _) => warning.sources.push(source_of(program, origin)))
    :gathered(gathering) => gathering.list_in(edit warning, program)
  }

  warning
}

// Origins in order of first appearance, each with its bytes of a `write`.
type Origins = Map<Origin, Offsets>

pub type Gathering {
  named: Origins = Map(),
  suspects: Origins? = none,  // Until sources have met in a value, they'd just be `named` again.
  has_bytes: Bool = false,
}

pub fn Gathering.new() -> Gathering { Gathering {} }

// A `write` adds its words in order, each with its offset from the write's start.
pub inline fn Gathering.add(edit self, used: Value, offset: Int? = none) {
  @has_bytes = offset is not none
  if used.has_suspects() or @suspects is not none { @add_suspects(used, offset) }
  used.each_share((origin, bits) => note(edit @named, origin, bits, offset))
}

fn Gathering.add_suspects(edit self, used: Value, offset: Int?) {
  var all = @suspects.take() else copy @named
  for suspect in used.suspects() { note(edit all, suspect.origin, suspect.bits, offset) }
  @suspects = all
}

// Lists an origin, and gives it each written byte that has one of its bits.
inline fn note(edit origins: Origins, origin: Origin, bits: u64, offset: Int?) {
  edit bytes = origins.get_or_insert(origin, Offsets {})
  start = offset else return
  for n in 0..8 {
    if ((bits >> (8 * n)) & 0xff) != 0 { bytes.add(start + n) }
  }
}

inline fn Gathering.list_in(self, edit warning: Warning, program: Program) {
  warning.sources = @named.map((origin, _) => source_of(program, origin))
  if @has_bytes { warning.bytes = @named.values() }

  // The suspects begin with the sources.
  all = @suspects else return
  warning.suspects.reserve(all.size)
  warning.suspects.extend(warning.sources)
  if @has_bytes {
    warning.suspect_bytes = @named.map((origin, _) => all[origin])
  }

  for origin, bytes in all {
    if @named.has(origin) { continue }
    warning.suspects.push(source_of(program, origin))
    if @has_bytes { warning.suspect_bytes.push(bytes) }
  }
}
