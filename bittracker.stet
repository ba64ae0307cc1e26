// Runs programs on an invented machine, with a shadow for every bit of its registers and memory,
// and warns only when a bit that was never set affects a branch, an address or output.
//
// Start with `assemble`, `Machine.new` and `Machine.run`, and collect the warnings in a `Report`.
// README.md describes the machine.

pub module

import ./lines
import ./machine
import ./messages
import ./offsets
import ./program
import ./report
import ./suppression
import ./word

pub type Program = program.Program
pub type SyntaxError = program.SyntaxError
pub type Mistake = program.Mistake
pub type Place = lines.Place

pub type Machine = machine.Machine
pub type Options = machine.Options
pub type StackSize = machine.StackSize
pub type HeapSize = machine.HeapSize
pub type Register = machine.Register
pub type Status = machine.Status
pub type Word = word.Word

pub type Warning = messages.Warning
pub type Use = messages.Use
pub type Site = messages.Site
pub type Source = messages.Source
pub type Region = messages.Region
pub type Offsets = offsets.Offsets
pub type Run = offsets.Run
pub type Fault = messages.Fault
pub type Problem = messages.Problem

pub type Report = report.Report
pub type Finding = report.Finding
pub type Depth = report.Depth
pub type SuppressionError = suppression.SuppressionError
pub type SuppressionMistake = suppression.SuppressionMistake

// Reads assembly language. Fails at the first mistake that it finds.
pub fn assemble(source: Str) -> Program fails SyntaxError { program.assemble(source) }
