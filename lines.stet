// Where each instruction was written, kept in a space that doesn't grow with its routine's name.

// Where an instruction was written. `routine` is the last label before it that has no dot.
pub data Place { line: Int, text: Text, routine: Text? }

// A label that has no dot, and the number of its line.
pub data Routine { name: Text, line: Int }

// A line that has an instruction.
pub type Line {
  stored: StoredPlace,
  pub readonly routine_line: Int,  // Where its routine starts, or 0 above the first.
}

// A Place has its own copy of its routine's name. It's made in advance, to keep warnings quick,
// only if the name is short. Otherwise one label could be copied into every line of a program.
type StoredPlace = ready(Frozen<Place>) | in_parts(Frozen<Parts>)
type Parts { line: Int, text: Text, routine: Frozen<Routine> }

const max_copied_name = 64

pub inline fn Line.new(number: Int, take text: Text, routine: Frozen<Routine>?) -> Line {
  stored: StoredPlace = if routine is some(long) and long.name.size > max_copied_name {
    :in_parts(Frozen.of(Parts { line: number, text, routine: long }))
  } else {
    :ready(Frozen.of(Place { line: number, text, routine: routine?.name }))
  }

  Line { stored, routine_line: routine?.line else 0 }
}

pub fn Line.number(self) -> Int {
  match @stored {
    :ready(place) => place.line
    :in_parts(parts) => parts.line
  }
}

// The instruction, without a label or a comment.
pub inline fn Line.text(self) -> Str {
  match @stored {
    :ready(place) => place.text
    :in_parts(parts) => parts.text
  }
}

pub inline fn Line.place(self) -> Place {
  match @stored {
    :ready(place) => place.value
    :in_parts(parts) => Place { line: parts.line, text: parts.text, routine: parts.routine.name }
  }
}

// One warning can name many places, so this avoids a copy where it can.
pub inline fn Line.shared_place(self) -> Frozen<Place> {
  if @stored is :ready(place) { place } else { Frozen.of(@place()) }
}

// The place that a line holds, for claims.
pub spec fn Line.stands_for(self) -> Place {
  match @stored {
    :ready(place) => place.value
    :in_parts(Parts { line, text, routine }) => Place { line, text, routine: routine.name }
  }
}
