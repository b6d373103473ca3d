// Compares `parse_lossy` with a plain model of NOTES.md's rules for damage, on files that have
// folds and blank lines. The model is told what each line is and where it was put, so it reads no
// text.
import contentline { Component, Damage, Entry, Problem, Property, Reason, Table }

type Name = a | b | c
type Flaw = no_colon | bad_name | bad_quotes | stray_cr | not_utf8 | soft_break | bad_delimiter
type Meaning = begin(Name) | end(Name) | property | flawed(Flaw)

// What's wrong with a line of each kind, and its bytes.
fn flawed_line(flaw: Flaw) -> (Reason, List<u8>) {
  match flaw {
    :no_colon => (:no_colon, copy "junk".bytes)
    :bad_name => (:bad_name, copy "A B:é".bytes)
    :bad_quotes => (:bad_quotes, copy "A;X=\"a:b".bytes)
    :stray_cr => (:stray_cr, copy "\rA:1".bytes)
    :not_utf8 => (:not_utf8, ['A', ':', 0xc3])
    :soft_break => (:soft_break, copy "A;QUOTED-PRINTABLE:=".bytes)
    :bad_delimiter => (:bad_delimiter, copy "END;X=1:a".bytes)
  }
}

// ## Laying out a file

type Few = Int where 0 <= it <= 3

// How one line is put in the file. `gap` is the number of empty lines after each of its parts.
data Layout {
  blanks_before: Few,
  folds: Few,
  gap: Few,
  ending: Few,
  has_mark: Bool,
  is_upper: Bool,
}

// A line, and the numbers of its first and last parts.
data Placed { meaning: Meaning, is_upper: Bool, first: Int, last: Int, is_continuation: Bool }

const endings = ["\r\n", "\n", "\r\r\n", "\r\n"]

// The spaces continue the byte order mark's line, which is blank but not empty.
const blanks = ["\r\n", "\u{feff}\n", "\n \t\n"]

fn spelled(name: Name, is_upper: Bool) -> Text {
  if is_upper { name.name.upper_ascii() } else { name.name }
}

fn next_number(file: [u8]) -> Int { file.count(byte => byte == '\n') + 1 }

// Appends a line to the file. A property's name is the number of its first line.
fn place(edit file: List<u8>, meaning: Meaning, layout: Layout, previous: Meaning?) -> Placed {
  for index in 0..layout.blanks_before { file.extend(blanks[index]) }

  first = next_number(file)
  text: List<u8> = match meaning {
    :begin(name) => concat(["BEGIN:", spelled(name, layout.is_upper)])
    :end(name) => concat(["END:", spelled(name, layout.is_upper)])
    :property => concat(["{first}:😀"])
    :flawed(flaw) => flawed_line(flaw).1
  }

  ending = endings[layout.ending].repeat(1 + layout.gap)
  if layout.has_mark { file.extend("\u{feff}") }
  for index, byte in text {
    file.push(byte)
    if index >= text.size - layout.folds {
      file.extend(ending + if index % 2 == 0 { " " } else { "\t" })
    }
  }

  last = next_number(file)
  file.extend(ending)

  // A soft break reaches across an empty line, but the second blank one would be what continues it.
  is_continuation = previous == :flawed(:soft_break) and layout.blanks_before < 2
  Placed { meaning, is_upper: layout.is_upper, first, last, is_continuation }
}

// ## The model

// A component as the file has it, before anything is left out or moved.
data Node { name: Name, begin: Placed, items: List<Item>, end: Placed? }
type Item = property(Placed) | bad(Placed, Reason) | node(Node)

// Reads items until the file ends, or an END names one of the components that are `around` them.
fn read_items(lines: [Placed], edit at: Int, around: [Name]) -> List<Item> {
  var items = List<Item>()
  while lines.get(at) is some(line) {
    if line.meaning is :end(name) and around.has(name) { break }

    at += 1
    items.push(match line.meaning {
      :flawed(flaw) => :bad(line, flawed_line(flaw).0)
      :end(_) => :bad(line, :unmatched_end)
      :property => :property(line)
      :begin(name) => :node(read_node(name, line, lines, edit at, around))
    })
  }

  items
}

fn read_node(name: Name, begin: Placed, lines: [Placed], edit at: Int, around: [Name]) -> Node {
  var inside = copy around
  inside.push(name)
  items = read_items(lines, edit at, inside)
  if lines.get(at) is some(line) and line.meaning == :end(name) {
    at += 1
    return Node { name, begin, items, end: line }
  }

  Node { name, begin, items, end: none }
}

// Takes the items that are a component's own. With no END, it leaves those from the first that has
// its name, or the name of one around it. `inside` has those names.
fn own_items(edit rest: List<Item>, inside: [Name], has_end: Bool) -> List<Item> {
  var own = List<Item>()
  while not rest.is_empty() {
    if not has_end and rest[0] is :node(next) and inside.has(next.name) { break }

    var item = rest.remove(0)
    if edit item is :node(child) {
      var left = child.items.take()
      child.items = own_items(edit left, inside + [child.name], child.end is not none)
      rest = left + rest
    }

    own.push(item)
  }

  own
}

fn last_line(node: Node) -> Int {
  if node.end is some(end) { return end.last }

  item = node.items.last() else return node.begin.last
  match item {
    :property(line) | :bad(line, _) => line.last
    :node(child) => last_line(child)
  }
}

// Returns a node's component if it's sound, and otherwise reports it.
fn settle(node: Node, edit damage: List<Damage>) -> Component? {
  var problems = List<Problem>(), entries = List<Entry>()
  if node.end is none {
    problems.push(Problem { line: node.begin.first, reason: :never_ended })
  }

  for item in node.items {
    match item {
      :property(line) if line.is_continuation => {}
      :property(line) => {
        entries.push(:property(Property { name: "{line.first}", value: :raw("😀") }))
      }

      :bad(line, reason) => problems.push(Problem { line: line.first, reason })
      :node(child) => if settle(child, edit damage) is some(sound) {
        entries.push(:component(sound))
      }
    }
  }

  name = spelled(node.name, node.begin.is_upper)
  if problems.is_empty() { return Component { name, entries } }

  damage.push(Damage {
    name,
    first_line: node.begin.first,
    last_line: last_line(node),
    problems,
    properties: entries.filter_map(entry => if entry is :property(each) { each } else { none }),
    salvaged: entries.filter_map(entry => if entry is :component(each) { each } else { none }),
  })

  none
}

fn modeled(lines: [Placed]) -> (List<Component>, List<Damage>) {
  var at = 0, components = List<Component>(), damage = List<Damage>()
  var items = read_items(lines, edit at, [])
  for run in own_items(edit items, [], true).chunks_by(item => item is :node(_)) {
    var stray = List<(Placed, Reason)>()
    for item in run {
      match item {
        :node(node) => if settle(node, edit damage) is some(sound) { components.push(sound) }
        :bad(line, reason) => stray.push((line, reason))
        :property(line) => stray.push((line, :outside_component))
      }
    }

    if stray.is_empty() { continue }
    damage.push(Damage {
      name: none,
      first_line: stray[0].0.first,
      last_line: stray[stray.size - 1].0.last,
      problems: stray.map(((line, reason)) => Problem { line: line.first, reason }),
      properties: [],
      salvaged: [],
    })
  }

  (components, damage.sorted_by(each => each.first_line))
}

// ## The comparison

fn expect_as_modeled(steps: [(Meaning, Layout)], has_last_break: Bool) {
  var file = List<u8>(), lines = List<Placed>()
  for (meaning, layout) in steps {
    lines.push(place(edit file, meaning, layout, lines.last()?.meaning))
  }

  if not has_last_break { _ = file.pop() }

  recovered = contentline.parse_lossy(file, Table())
  (components, damage) = modeled(lines)
  expect recovered.damage == damage
  expect recovered.components == components
}

test "damage is as the model has it, however lines are folded and spaced" (
  steps: List<(Meaning, Layout)>,
  has_last_break: Bool,
) {
  expect_as_modeled(steps, has_last_break)
}

// Generated files seldom nest deeply and also end, so this tries all that begin with a component
// and have five more lines.
test "every short file is read as the model has it" {
  meanings: List<Meaning> = [
    :begin(:a),
    :begin(:b),
    :end(:a),
    :end(:b),
    :property,
    :flawed(:no_colon),
  ]
  for code in 0..meanings.size.pow(5) {
    steps = List.filled_by(6, index => {
      meaning = if index == 0 { meanings[0] } else { meanings[code / 6.pow(index - 1) % 6] }
      few = (code + index) % 3
      (
        meaning,
        Layout {
          blanks_before: [0, 1, 3][few],
          folds: 2 - few,
          gap: code % 2,
          ending: few,
          has_mark: false,
          is_upper: few == 1,
        },
      )
    })

    expect_as_modeled(steps, true)
  }
}
