// Builds from a file whose lines are given with spaces between them. `<A` is short for BEGIN:A,
// `>A` for END:A, and `~` for the space of a fold.
fn built(lines: Str) -> Recovered {
  file = lines.replace(" ", "\r\n").replace("<", "BEGIN:").replace(">", "END:").replace("~", " ")
  build(file, Table())
}

fn outline(component: Component) -> Text {
  inside = component.entries.map(entry => match entry {
    :property(property) => copy property.name
    :component(child) => outline(child)
  })

  "{component.name}({inside.join(" ")})"
}

// The sound components, and then each piece of damage with its problems and what it salvaged.
fn summary(lines: Str) -> Text {
  recovered = built(lines)
  var parts = recovered.components.map(component => outline(component))
  for damage in recovered.damage {
    parts.push("| {damage.name else "stray"} {damage.first_line}-{damage.last_line}")
    for problem in damage.problems { parts.push("{problem.reason.name}@{problem.line}") }
    for component in damage.salvaged { parts.push(outline(component)) }
  }

  parts.join(" ")
}

test "components nest, and keep their entries in order" {
  expect summary("") == ""
  expect summary("<A p:1 <B q:1 >B r:1 <A >A >A <C >C") == "A(p B(q) r A()) C()"
}

test "case, blank lines, byte order marks and spaces around a name do no harm" {
  expect summary("\u{feff}begin:Ab~  p:1  End:~aB ~\t \u{feff}<C >C  ~") == "Ab(p) C()"
}

test "a bad line damages only the component that it's directly in" {
  expect summary("<A <B p:1 >B <B bad >B <B >B >A") == "A(B(p) B()) | B 5-7 no_colon@6"
  expect summary("<A bad <B p:1 >B :1 >A <C >C") == "C() | A 1-7 no_colon@2 bad_name@6 B(p)"
}

test "damage has the file's own line numbers, in order" {
  expect summary("<A p:1 ~2 ~3  b ~ad <B ? >B > ~A") == "| A 1-12 no_colon@6 | B 8-10 no_colon@9"
}

test "each run of lines outside a component is reported" {
  expect summary("p:1 junk <A >A >A q:1 ~2")
    == "A() | stray 1-2 outside_component@1 no_colon@2 | stray 5-7 unmatched_end@5 outside_component@6"
}

test "a component with no END is closed by its parent's, or by the end of the file" {
  expect summary("<A <B p:1 >A") == "A() | B 2-3 never_ended@2"
  expect summary("<A <B >B <C p:1 ") == "| A 1-5 never_ended@1 B() | C 4-5 never_ended@4"
}

test "a lost BEGIN doesn't give one component's properties to another" {
  expect summary("<A p:1 >B <B >B >A") == "| A 1-6 unmatched_end@3 B()"
}

test "BEGIN and END take only a name" {
  bad = each("<", "<B.C", "g.<B", "BEGIN;X=1:B", "END;X=1:A")
  expect summary("<A {bad} >A") == "| A 1-3 bad_delimiter@2"
}

test "a lost END doesn't swallow the components that follow" {
  expect summary("<A p:1 <A q:1 >A <a r:1 >A") == "A(q) a(r) | A 1-2 never_ended@1"
  expect summary("<A <B p:1 <C >C <B q:1 >B >A") == "A(B(q)) | B 2-5 never_ended@2 C()"
}

test "siblings stay in order when several ENDs are lost" {
  expect summary("<A <A p:1 >A <A <A q:1 >A")
    == "A(p) A(q) | A 1-1 never_ended@1 | A 5-5 never_ended@5"
}

test "a file that was cut short doesn't swallow the one joined on after it" {
  expect summary("<A <B >B <B <C p:1 <A <B >B >A")
    == "A(B()) | A 1-6 never_ended@1 B() | B 4-6 never_ended@4 | C 5-6 never_ended@5"
}

test "a misspelled END costs only its own component" {
  expect summary("<A <B >X <B p:1 >B >A") == "A(B(p)) | B 2-3 never_ended@2 unmatched_end@3"
}

test "a property that follows a lost END's sibling is still reported if it's outside any component" {
  expect summary("<A <A >A p:1") == "A() | A 1-1 never_ended@1 | stray 4-4 outside_component@4"
}

test "what follows the next sibling isn't blamed on a component that lost its END" {
  expect summary("<A <B p:1 <B >B <C >C q:1 >A") == "A(B() C() q) | B 2-3 never_ended@2"
  expect summary("<A p:1 <A >A junk") == "A() | A 1-2 never_ended@1 | stray 5-5 no_colon@5"
}

test "a file that was cut short is reported to its last line, even if an END was lost before" {
  expect summary("<A <B <B p:1 >B") == "| A 1-5 never_ended@1 B(p) | B 2-2 never_ended@2"
}

test "two files that were cut short and joined each keep their own components" {
  expect summary("<A <B <A <B p:1 >B")
    == "| A 1-2 never_ended@1 | B 2-2 never_ended@2 | A 3-6 never_ended@3 B(p)"
}

type Letter = a | b | c
type Step = begin(Letter) | end(Letter) | property | junk

// The numbers in the names of a component's properties, however deep they are.
fn numbers_in(component: Component) -> List<Int> {
  component.entries.flat_map(entry => match entry {
    :property(property) => [property.name.to_int() else panic("the test's names are numbers")]
    :component(child) => numbers_in(child)
  })
}

test "every property comes back once or is a problem, as each bad line is" (steps: List<Step>) {
  lines = List.filled_by(steps.size, index => match steps[index] {
    :begin(letter) => "<{letter.name}"
    :end(letter) => ">{letter.name}"
    :property => "{index + 1}:x"
    :junk => "junk"
  })

  recovered = built(lines.join(" "))
  sound = recovered.components.flat_map(component => numbers_in(component))
  salvaged = recovered.damage.flat_map(damage => damage.salvaged.flat_map(each => numbers_in(each)))
  listed = recovered.damage.flat_map(damage => damage.properties).map(each => each.name)
  reported = recovered.damage.flat_map(damage => damage.problems)
  expect sound.is_sorted()
  for index, step in steps {
    line = index + 1
    kept = (sound + salvaged).count(each => each == line) + listed.count(name => name == "{line}")
    is_stray = reported.has(Problem { line, reason: :outside_component })
    is_covered = recovered.damage.any(damage => damage.first_line <= line <= damage.last_line)
    if step is :property {
      expect if is_stray { kept == 0 and is_covered } else { kept == 1 }
    }

    if step is :junk {
      expect is_covered and reported.has(Problem { line, reason: :no_colon })
    }
  }
}
