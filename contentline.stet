// Reads and writes the line syntax that contact cards (vCard) and calendar files (iCalendar) share.
//
// `parse` turns a file's bytes into nested components, `parse_lossy` does the same for what's sound
// in a damaged file, and `write` turns components back into folded lines.

pub module

// Files come from strangers, so every index and slice is proved, here and in src/.
must only panic explicitly

import ./src/components
import ./src/folding
import ./src/nesting
import ./src/parameters
import ./src/problems
import ./src/properties
import ./src/rules/component_rules
import ./src/rules/damage_rules
import ./src/rules/folding_rules
import ./src/rules/nesting_rules
import ./src/rules/soft_break_rules { content_lines, numbered_lines }
import ./src/rules/unfolding_rules
import ./src/values
import ./src/writing

pub type Component = components.Component
pub type Entry = components.Entry
pub type Property = properties.Property
pub type Parameter = parameters.Parameter
pub type Value = values.Value

pub type Table = properties.Table
pub type Kind = values.Kind
pub type LineLimit = folding.LineLimit

pub type Recovered = nesting.Recovered
pub type Damage = nesting.Damage
pub type Problem = problems.Problem
pub type Reason = problems.Reason
pub type Unwritable = problems.Unwritable

// Why `parse` refused a file.
pub data Damaged { damage: List<Damage> }

pub Damaged is Shown {
  fn text(self) -> Text { @damage.map(each => "{each}").join("; ") }
}

// Reads a file's components, and fails if any of it is damaged. The input is bytes, since a file
// with a fold inside a character isn't UTF-8 until it's unfolded.
//
// With `vcard21`, it also reads the soft breaks, quoted-printable and character sets of vCard 2.1.
// A property that's decoded loses the parameters that were applied to it.
pub fn parse(input: [u8], kinds: Table, vcard21: Bool = false) -> List<Component> fails Damaged {
  // It accepts just the files that are well formed, and returns all that their lines say, in order.
  spec tokens = nesting_rules.tokens_of(content_lines(input, vcard21), kinds, vcard21)
  claim succeeds == nesting_rules.is_well_formed(tokens)
  claim if succeeds { nesting_rules.outlines(result) == tokens }
  claim never panics
  claim terminates

  var recovered = parse_lossy(input, kinds, vcard21)
  if not recovered.damage.is_empty() { fail Damaged { damage: recovered.damage.take() } }
  recovered.components.take()
}

// Reads a file's sound components, and reports the rest. A damaged component is left out of the one
// around it, which is still sound. `vcard21` is as for `parse`.
pub fn parse_lossy(input: [u8], kinds: Table, vcard21: Bool = false) -> Recovered {
  // A file that's well formed is read whole, and any other has some damage.
  spec tokens = nesting_rules.tokens_of(content_lines(input, vcard21), kinds, vcard21)
  claim result.damage.is_empty() == nesting_rules.is_well_formed(tokens)
  claim if result.damage.is_empty() { nesting_rules.outlines(result.components) == tokens }

  // Each report is about real lines of the file, by the numbers that they had before unfolding.
  // None is about a sound component.
  spec lines = damage_rules.placed(numbered_lines(input, vcard21), kinds, vcard21)
  claim every damage in result.damage { damage_rules.is_accurate(damage, lines) }
  claim damage_rules.blames_no_sound_component(result.damage, lines)

  // Nothing is dropped in silence, or made up. No property is from a line that continues a value.
  claim every line in lines { damage_rules.is_kept_or_reported(line, result) }
  claim damage_rules.keeps_sound_components(tokens, result)
  claim damage_rules.invents_nothing(result, lines)
  claim never panics
  claim terminates

  nesting.build(input, kinds, vcard21)
}

// Writes components with CR LF line breaks, folding each line that's over `line_limit` bytes.
pub fn write(sound: [Component], line_limit: LineLimit = 75) -> Text fails Unwritable {
  // No line is empty, or has more than `line_limit` bytes before its CR LF.
  claim if succeeds { folding_rules.lines_fit(result, line_limit) }

  // Unfolded, the text has a line for each property, BEGIN and END, in order, and nothing else.
  claim if succeeds {
    unfolding_rules.lines_in(result) == component_rules.file_lines(sound)
  }

  claim if succeeds {
    every line in unfolding_rules.lines_in(result) { is_utf8(line) }
  }

  claim succeeds == every component in sound { component_rules.can_write(component) }
  claim never panics
  claim terminates

  writing.write(sound, line_limit)
}
