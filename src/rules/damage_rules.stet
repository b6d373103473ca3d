// What a report of damage has to say about the file.

import ../components { Component, Entry }
import ../nesting { Damage, Recovered }
import ../problems { Problem, Reason }
import ../properties { Property, Table }
import ./nesting_rules { Token, is_one_component, outline, token_of }
import ./padding_rules { has_final_equals }
import ./property_rules { property_bytes }
import ./soft_break_rules { has_soft_break }
import ./unfolding_rules { Numbered }

// A line that isn't blank, and the file's own numbers for its first and last parts. A continuation
// comes after a soft break. With `vcard21` there are none, since they've been joined.
pub spec data Placed { token: Token, first: Int, last: Int, is_continuation: Bool }

pub spec fn placed(lines: [Numbered], kinds: Table, vcard21: Bool) -> List<Placed> {
  placed_from(lines, kinds, vcard21, false)
}

// The same for the rest of a file, whose first line may be a continuation.
pub spec fn placed_from(
  lines: [Numbered],
  kinds: Table,
  vcard21: Bool,
  is_continuation: Bool,
) -> List<Placed> {
  decreases lines.size
  claim every each in result {
    any line in lines { token_of(line.bytes, kinds, vcard21) == each.token }
  }

  line = lines.first() else return []
  goes_on = if is_continuation { has_final_equals(line.bytes) } else { has_soft_break(line.bytes) }
  rest = placed_from(lines[1..], kinds, vcard21, goes_on and not vcard21)
  token = token_of(line.bytes, kinds, vcard21) else return rest
  [Placed { token, first: line.first, last: line.last, is_continuation }] + rest
}

// A continuation may count as a BEGIN or an END, but is never a property.
pub spec fn Placed.says(self, token: Token) -> Bool {
  @token == token and not (@is_continuation and token is :property(_))
}

// The one thing that can be wrong with a line.
pub spec fn reason_against(token: Token) -> Reason {
  match token {
    :begin(_) => :never_ended
    :end(_) => :unmatched_end
    :property(_) => :outside_component
    :unreadable(reason) => reason
  }
}

// They're in order, and each has the number of a line that its reason fits.
pub spec fn are_real(problems: [Problem], file: [Placed]) -> Bool {
  (every i in 1..problems.size { problems[i - 1].line <= problems[i].line })
    and every problem in problems {
      any line in file {
        line.first == problem.line and reason_against(line.token) == problem.reason
      }
    }
}

pub spec fn begins_at(name: [u8], number: Int, file: [Placed]) -> Bool {
  any line in file { line.first == number and line.token == :begin(name) }
}

pub spec fn ends_line(number: Int, file: [Placed]) -> Bool {
  any line in file { line.last == number }
}

pub spec fn are_between(problems: [Problem], first: Int, last: Int) -> Bool {
  every problem in problems { first <= problem.line <= last }
}

// A line in this range says just what the property does.
pub spec fn is_said_between(property: Property, first: Int, last: Int, file: [Placed]) -> Bool {
  any line in file {
    line.says(:property(property_bytes(property))) and first <= line.first and line.last <= last
  }
}

// It runs from its BEGIN, or from its first stray line, to the end of a line, and has real problems
// and properties in that range. Stray lines give no properties.
pub spec fn is_accurate(damage: Damage, file: [Placed]) -> Bool {
  damage.problems.size > 0
    and are_real(damage.problems, file)
    and are_between(damage.problems, damage.first_line, damage.last_line)
    and ends_line(damage.last_line, file)
    and (every property in damage.properties {
      is_said_between(property, damage.first_line, damage.last_line, file)
    })
    and if damage.name is some(name) {
      begins_at(name, damage.first_line, file)
    } else {
      damage.first_line == damage.problems[0].line and damage.properties.is_empty()
    }
}

pub spec fn names_line(problems: [Problem], line: Placed) -> Bool {
  any problem in problems {
    problem.line == line.first and problem.reason == reason_against(line.token)
  }
}

// A line that can't be read has a problem of its own. Any other may instead be in the range of a
// damaged component, whose report lists it if it's a property and no continuation, or in one that
// was salvaged.
pub spec fn covers(damage: Damage, line: Placed) -> Bool {
  names_line(damage.problems, line)
    or (line.token is not :unreadable(_)
      and damage.name is not none
      and damage.first_line <= line.first
      and line.last <= damage.last_line
      and if line.token is :property(said) and not line.is_continuation {
        any property in damage.properties { property_bytes(property) == said }
      })
    or has_token(damage.salvaged, line.token)
}

pub spec fn has_token(components: [Component], token: Token) -> Bool {
  token is not :unreadable(_) and any component in components { outline(component).has(token) }
}

pub spec fn is_kept_or_reported(line: Placed, recovered: Recovered) -> Bool {
  has_token(recovered.components, line.token)
    or any damage in recovered.damage { covers(damage, line) }
}

// The component, or one at any depth inside it, has exactly this outline.
pub spec fn contains(component: Component, tokens: [Token]) -> Bool {
  outline(component) == tokens
    or any entry in component.entries { entry is :component(child) and contains(child, tokens) }
}

pub spec fn is_salvaged(tokens: [Token], damage: [Damage]) -> Bool {
  any each in damage {
    any component in each.salvaged { contains(component, tokens) }
  }
}

// Each run of lines that makes a sound component comes back whole, whatever is around it.
pub spec fn keeps_sound_components(tokens: [Token], recovered: Recovered) -> Bool {
  every end in 0..=tokens.size {
    every start in 0..end {
      if is_one_component(tokens[start..end]) {
        is_salvaged(tokens[start..end], recovered.damage)
          or any component in recovered.components { contains(component, tokens[start..end]) }
      }
    }
  }
}

pub spec fn tokens_in(lines: [Placed]) -> List<Token> { lines.map(line => line.token) }

// The line with this number is one of a run that makes a sound component.
pub spec fn is_in_sound_component(number: Int, file: [Placed]) -> Bool {
  opaque

  any end in 0..=file.size {
    any start in 0..end {
      is_one_component(tokens_in(file)[start..end]) and is_among(number, file, start, end)
    }
  }
}

pub spec fn is_among(number: Int, file: [Placed], start: Int, end: Int) -> Bool {
  require 0 <= start < end <= file.size

  file[start].first <= number <= file[end - 1].first
}

// No component is reported that's sound, or is inside one that is.
pub spec fn blames_no_sound_component(damage: [Damage], file: [Placed]) -> Bool {
  every each in damage {
    each.name is none or not is_in_sound_component(each.first_line, file)
  }
}

pub spec fn says(file: [Placed], token: Token) -> Bool {
  any line in file { line.says(token) }
}

// Its BEGIN and each of its properties is a line of the file, however deep.
pub spec fn is_from(component: Component, file: [Placed]) -> Bool {
  says(file, :begin(component.name.bytes))
    and every entry in component.entries { is_entry_from(entry, file) }
}

pub spec fn is_entry_from(entry: Entry, file: [Placed]) -> Bool {
  match entry {
    :property(property) => says(file, :property(property_bytes(property)))
    :component(child) => is_from(child, file)
  }
}

pub spec fn invents_nothing(recovered: Recovered, file: [Placed]) -> Bool {
  (every component in recovered.components { is_from(component, file) })
    and every damage in recovered.damage {
      every component in damage.salvaged { is_from(component, file) }
    }
}
