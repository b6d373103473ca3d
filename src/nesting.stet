// Builds components from lines, and sets the damaged ones aside. It keeps its own stack, so nesting
// of any depth is safe to read.

import ./components { Component, Entry }
import ./encodings
import ./names
import ./problems { Problem, Reason }
import ./proofs/damage_proofs
import ./proofs/nesting_proofs
import ./proofs/soft_break_proofs
import ./properties { Parts, Property, Table }
import ./rules/damage_rules {
  Placed, blames_no_sound_component, invents_nothing, is_accurate, is_entry_from, is_from,
  is_kept_or_reported, keeps_sound_components, placed, placed_from, reason_against, tokens_in,
}
import ./rules/name_rules { upper }
import ./rules/nesting_rules {
  Token, entries_outline, is_well_formed, nested, outlines, token_of, token_of_parts, tokens_of,
}
import ./rules/property_rules { parts_bytes }
import ./rules/soft_break_rules { content_lines, joined_if, numbered_lines }
import ./soft_breaks { Position, Tracker }
import ./unfolding

part proofs/builder_proofs

// A component that was left out, or a run of lines that are outside any component.
pub data Damage {
  // The component's name, or none for lines that are outside any.
  name: Text?,
  // Lines are counted from 1, as they are in the file before unfolding.
  first_line: Int,
  last_line: Int,
  // There's at least one, and they're in the order of their lines.
  problems: List<Problem>,
  // Its own properties that could be read, in order. Lines outside any component give none, and nor
  // do those that continue a quoted-printable value.
  properties: List<Property> = [],
  // The sound components that were directly inside it.
  salvaged: List<Component>,
}

// This names only the first problem, since a file of the wrong kind has one on every line.
pub Damage is Shown {
  fn text(self) -> Text {
    var text = "{@name else "stray text"} at lines {@first_line}-{@last_line}"
    if @problems.first() is some(first) { text.add(" (line {first.line}: {first.reason})") }
    text
  }
}

// The sound components of a file, and what was left out of them. Both are in the file's order.
pub data Recovered { components: List<Component>, damage: List<Damage> }

// A component whose END hasn't been read yet.
type Open { component: Component, first_line: Int, last_line: Int, problems: List<Problem> = [] }

type Builder {
  // The first of these stands for the file, and the last is the innermost component.
  open: List<Open>,
  // For each name that's open, where it first is in `open`. An END that matches nothing would
  // otherwise search the whole stack.
  outermost: Map<Text, Size> = Map(),
  // The first lines of the components that are known to have no END.
  unended: Set<Int>,
  damage: List<Damage> = [],
  // All the lines of the file, for claims about their numbers.
  source: ProofOnly<List<Placed>>,
} where open.size >= 1
  // `outermost` has only names that are open, and has each of those at its first position.
  claim every key, at in @outermost {
    1 <= at < @open.size and key == names.key(@open[at].component.name)
  }

  claim every at in 1..@open.size {
    @outermost.get(names.key(@open[at].component.name)) is some(first) and first <= at
  }

  // The file holds only components, and all that's been noted or kept so far is true of `source`.
  claim every entry in @open[0].component.entries { entry is :component(_) }
  claim every at, open in @open { has_true_lines(open, at == 0, @source) }
  claim every at in 1..@open.size { @open[at - 1].last_line <= @open[at].first_line }
  claim every damage in @damage { is_accurate(damage, @source) }
  claim every open in @open {
    every entry in open.component.entries { is_entry_from(entry, @source) }
  }
  claim every damage in @damage {
    every component in damage.salvaged { is_from(component, @source) }
  }

pub fn build(input: [u8], kinds: Table, vcard21: Bool = false) -> Recovered {
  spec tokens = tokens_of(content_lines(input, vcard21), kinds, vcard21)
  claim result.damage.is_empty() == is_well_formed(tokens)
  claim if result.damage.is_empty() { outlines(result.components) == tokens }
  spec source = placed(numbered_lines(input, vcard21), kinds, vcard21)
  claim every damage in result.damage { is_accurate(damage, source) }
  claim every line in source { is_kept_or_reported(line, result) }
  claim keeps_sound_components(tokens, result), invents_nothing(result, source)
  claim blames_no_sound_component(result.damage, source)
  claim every i in 1..result.damage.size {
    result.damage[i - 1].first_line <= result.damage[i].first_line
  }

  // A component with no END stops where its sibling begins, but only the rest of the file tells
  // that it has none. So such a file is read again, once those components are known.
  unended = {
    recovered = read_file(input, kinds, vcard21, Set())
    found = unended_in(recovered.damage)
    if found.is_empty() { return recovered }
    found
  }

  read_file(input, kinds, vcard21, unended)
}

fn unended_in(damage: [Damage]) -> Set<Int> {
  claim every number in result {
    any each in damage { each.name is not none and each.first_line == number }
  }

  var found = Set<Int>()
  for each in damage {
    if each.name is not none and each.problems.first()?.reason == :never_ended {
      found.add(each.first_line)
    }
  }

  found
}

fn read_file(input: [u8], kinds: Table, vcard21: Bool, take unended: Set<Int>) -> Recovered {
  spec tokens = tokens_of(content_lines(input, vcard21), kinds, vcard21)
  spec source = placed(numbered_lines(input, vcard21), kinds, vcard21)
  proved require are_unsound(unended, source)
  claim if result.damage.is_empty() {
    is_well_formed(tokens) and outlines(result.components) == tokens
  }

  claim if is_well_formed(tokens) and (old unended).is_empty() { result.damage.is_empty() }
  claim every damage in result.damage { is_accurate(damage, source) }
  claim every line in source { is_kept_or_reported(line, result) }
  claim keeps_sound_components(tokens, result), invents_nothing(result, source)
  claim blames_no_sound_component(result.damage, source)
  claim every i in 1..result.damage.size {
    result.damage[i - 1].first_line <= result.damage[i].first_line
  }

  file = Open { component: Component { name: "" }, first_line: 0, last_line: 0 }
  var builder = Builder { open: [file], unended, source: proof_only(source) }
  spec var seen = List<Token>()
  spec var done = List<Placed>()
  proof damage_proofs.numbers_ascend(input, kinds, vcard21)
  proof damage_proofs.numbers_change_no_token(input, kinds, vcard21)
  var lines = unfolding.lines(input), tracker = Tracker(vcard21)
  while soft_breaks.next_line(edit lines, vcard21) is some(line) {
    spec rest = joined_if(vcard21, lines.remaining())

    invariant builder.source == source and builder.latest() <= lines.lines_before
    invariant done + placed_from(rest, kinds, vcard21, tracker.is_after_soft_break) == source
    invariant if tracker.is_after_soft_break { not vcard21 and builder.is_in_damaged() }
    invariant every each in done { builder.accounts_for(each) }
    invariant seen == tokens_in(done) and builder.follows_runs(seen.size)
    invariant if builder.is_clean() { nested(seen) == builder.nesting() }
    invariant if nested(seen) is not none and builder.unended.is_empty() { builder.is_clean() }
    decreases lines.remaining().size

    spec before = builder
    spec said = token_of(line.bytes, kinds, vcard21)
    proof soft_break_proofs.soft_break_is_damage(line.bytes, kinds)
    prove if said is some(token) {
      source.get(seen.size) == tracker.position_of(line).placed(token)
    }

    position = tracker.position_of(line)
    has_problem = builder.read_line(line.bytes, position, kinds, vcard21)
    tracker.pass(line.bytes, has_problem)

    proof if said is some(token) {
      prove if nested(seen + [token]) is not none {
        nested(seen) is some(nesting) and nesting.after(token) is not none
      }

      runs_go_on(before, builder, seen.size)
    }

    spec done += if said is some(token) { [position.placed(token)] } else { [] }
    spec seen += if said is some(token) { [token] } else { [] }
  }

  proof nesting_proofs.nesting_keeps_tokens(tokens)
  builder.finish()
}

// Adds what a line says, or its problem. Returns whether it had one. Without `inline`, a call for
// each line adds about 2% to the work of reading.
inline fn Builder.read_line(
  edit self,
  line: [u8],
  position: Position,
  kinds: Table,
  vcard21: Bool,
) -> Bool {
  spec said = token_of(line, kinds, vcard21)
  proved require if said is some(token) { @comes_next(position, token) }
  proved require if position.is_continuation { @is_in_damaged() }
  claim if said is none { identical(self, old self) }
  claim if said is some(:unreadable(_)) { result and @is_in_damaged() }
  claim if said is some(:property(_)) and (old self).is_in_damaged() { @is_in_damaged() }
  claim @source == old @source, identical(@unended, old @unended)

  // Whichever way the line is read, nothing is lost, and one that's in place adds no damage.
  claim if said is some(token) {
    @took(old self, position, token) and @follows(old self, token)
  }

  claim if said is some(token) {
    @moved_on(old self, position.first, token) and @latest() <= position.last
  }

  content = encodings.content_of(line) else return false
  @add_line(encodings.split_line(content, kinds, vcard21), position, kinds) catch reason {
    @add_problem(reason, position)
    return true
  }

  false
}

fn Builder.add_line(edit self, take parts: Parts, position: Position, kinds: Table) fails Reason {
  spec token = token_of_parts(parts_bytes(old parts), kinds)
  proved require @comes_next(position, token)
  proved require if position.is_continuation { @is_in_damaged() }
  claim @latest() <= position.last
  claim if fails reason { reason == reason_against(token) }
  claim if succeeds {
    @follows(old self, token) and @took(old self, position, token)
  }

  claim if succeeds { @moved_on(old self, position.first, token) }
  claim if fails {
    identical(self, old self) and (old self).nesting().after(token) is none
  }

  if names.same(parts.name, "BEGIN") { return @begin(delimited_name(parts), position) }
  if names.same(parts.name, "END") { return @end(delimited_name(parts), position) }
  if @open.size == 1 { fail :outside_component }

  edit innermost = @open[@open.size - 1]
  innermost.last_line = position.last

  // The rest of a value may look like a property. Its soft break has damaged this component.
  if position.is_continuation { return }
  innermost.component.entries.push(:property(properties.decode(parts, kinds)))
}

// The name of the component that a BEGIN or END line delimits.
fn delimited_name(parts: Parts) -> Str fails Reason {
  name = parts.value.text().trim()

  // A component has nowhere to keep a group or parameters, so they'd be lost.
  if parts.group is not none or not parts.parameters.is_empty() { fail :bad_delimiter }
  if not names.is_name(name) { fail :bad_delimiter }
  name
}

fn Builder.add_problem(edit self, reason: Reason, position: Position) {
  proved require @latest() <= position.first <= position.last
  proved require any each in @source {
    each.first == position.first
      and each.last == position.last
      and reason_against(each.token) == reason
  }

  claim @latest() <= position.last
  claim not @is_clean(), @lost_nothing(old self)
  claim @only_closed(old self)
  claim @open[@open.size - 1].problems.last() is some(problem)
    and problem.line == position.first
    and problem.reason == reason

  edit innermost = @open[@open.size - 1]
  innermost.problems.push(Problem { line: position.first, reason })
  innermost.last_line = position.last
}

fn Builder.begin(edit self, name: Str, position: Position) {
  proved require @comes_next(position, :begin(name.bytes))
  claim @latest() <= position.last
  claim @follows(old self, :begin(name.bytes)), @took(old self, position, :begin(name.bytes))
  claim @moved_on(old self, position.first, :begin(name.bytes))

  // When a card loses its END, every later card seems to be inside it. So a component that never
  // ends stops before the next that has its name, or the name of one around it.
  key = names.key(name)
  while @unended.has(@open[@open.size - 1].first_line) and @outermost.has(key) {
    invariant @lost_nothing(old self) and @only_closed(old self) and @latest() <= position.first
    invariant identical(self, old self) or ((old self).is_in_unended() and not @damage.is_empty())
    decreases @open.size

    @abandon_from(@open.size - 1)
  }

  @report_stray_lines()
  _ = @outermost.get_or_insert(key, @open.size)
  @open.push(Open {
    component: Component { name },
    first_line: position.first,
    last_line: position.last,
  })
}

fn Builder.end(edit self, name: Str, position: Position) fails Reason {
  spec token = Token.end(upper(name))
  proved require @comes_next(position, token)
  claim @latest() <= position.last
  claim if fails reason { reason == :unmatched_end }
  claim if succeeds {
    @follows(old self, token) and @took(old self, position, token)
  }

  claim if succeeds { @moved_on(old self, position.first, token) }
  claim if fails {
    identical(self, old self) and (old self).nesting().after(token) is none
  }

  // This damages the innermost component. If a BEGIN was lost, it has another's properties.
  if not @outermost.has(names.key(name)) { fail :unmatched_end }

  found = @open[1..].find_last_where(open => names.same(open.component.name, name)) else never
  index = found + 1
  @abandon_from(index + 1)
  @open[index].last_line = position.last
  @close_innermost()
}

// Reports the components from `open[start]` inward as never having ended.
fn Builder.abandon_from(edit self, start: Size) {
  require 1 <= start <= @open.size
  claim @lost_nothing(old self), @only_closed(old self)
  claim have_same_heads(@open, old @open, start)
  claim @open.size == start, @latest() <= (old self).latest()
  claim if start == old @open.size { identical(self, old self) } else { not @damage.is_empty() }

  while @open.size > start {
    invariant have_same_heads(@open, old @open, start) and @only_closed(old self)

    edit innermost = @open[@open.size - 1]
    innermost.problems.insert(0, Problem { line: innermost.first_line, reason: :never_ended })
    @close_innermost()
  }
}

// Moves the innermost component into its parent, or into the damage if it has problems.
fn Builder.close_innermost(edit self) {
  require @open.size >= 2
  spec top = (old @open)[old @open.size - 1]
  claim @lost_nothing(old self), @only_closed(old self)
  claim every line in @source {
    if line.token == :end(upper(top.component.name))
        and top.first_line <= line.first
        and line.last <= top.last_line {
      @accounts_for(line)
    }
  }

  claim have_same_heads(@open, old @open, @open.size)
  claim @open.size == old @open.size - 1, @latest() <= (old self).latest()
  claim if top.problems.is_empty() { @follows(old self, :end(upper(top.component.name))) }

  claim if not top.problems.is_empty() or not (old @damage).is_empty() { not @damage.is_empty() }

  Open { component, first_line, last_line, problems } = @open.remove(@open.size - 1)
  key = names.key(component.name)
  if @outermost.get(key) == @open.size { _ = @outermost.swap_remove(key) }

  edit parent = @open[@open.size - 1]
  parent.last_line = last_line
  if problems.is_empty() {
    parent.component.entries.push(:component(component))
  } else {
    Component { name, entries } = take component
    (own, salvaged) = separate(entries)
    @damage.push(Damage { name, first_line, last_line, problems, properties: own, salvaged })
  }

  proof closing_loses_nothing(old self, self)
}

// Reports the lines that have come since the last component, as one piece of damage.
fn Builder.report_stray_lines(edit self) {
  claim @nesting() == (old self).nesting(), @is_clean() == (old self).is_clean()
  claim @open[0].problems.is_empty(), @latest() == (old self).latest()
  claim @lost_nothing(old self), @only_closed(old self), @blames_no_more(old self)
  claim @open.size == old @open.size

  edit file = @open[0]
  first_line = file.problems.first()?.line else return
  problems = file.problems.take()
  @damage.push(Damage { name: none, first_line, last_line: file.last_line, problems, salvaged: [] })
}

fn Builder.finish(take self) -> Recovered {
  claim result.damage.is_empty() == ((old self).is_clean() and old @open.size == 1)
  claim if result.damage.is_empty() { outlines(result.components) == (old self).nesting().closed }
  claim every damage in result.damage { is_accurate(damage, old @source) }
  claim if (old self).follows_runs(old @source.size) {
    keeps_sound_components(tokens_in(old @source), result)
      and blames_no_sound_component(result.damage, old @source)
  }

  claim invents_nothing(result, old @source)
  claim every line in old @source {
    if (old self).accounts_for(line) { is_kept_or_reported(line, result) }
  }

  claim every i in 1..result.damage.size {
    result.damage[i - 1].first_line <= result.damage[i].first_line
  }

  var builder = self
  builder.report_stray_lines()
  builder.abandon_from(1)
  proof if (old self).follows_runs(old @source.size) { runs_stay_held(old self, builder) }
  spec unsorted = builder
  builder.damage.sort_by_int(damage => damage.first_line)
  (_, sound) = separate(builder.open[0].component.entries.take())
  proof finishing_loses_nothing(unsorted, sound, builder.damage)
  Recovered { components: sound, damage: builder.damage.take() }
}

// The properties and the components among some entries, each in order.
fn separate(take entries: List<Entry>) -> (List<Property>, List<Component>) {
  claim if every entry in old entries { entry is :component(_) } {
    outlines(result.1) == entries_outline(old entries)
  }

  claim every entry in old entries {
    match entry {
      :property(property) => result.0.has(property)
      :component(child) => result.1.has(child)
    }
  }

  claim every property in result.0 {
    any entry in old entries { entry is :property(each) and each == property }
  }

  claim every child in result.1 {
    any entry in old entries { entry is :component(each) and each == child }
  }

  var own = List<Property>(), children = List<Component>()
  for entry in take entries {
    match take entry {
      :property(property) => own.push(property)
      :component(child) => children.push(child)
    }
  }

  (own, children)
}
