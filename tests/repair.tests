// A report tells its reader where to mend the file, so its lines have to agree with what came back.
// This doesn't say where a component that never ended stops. Wherever that is, putting an END there
// has to leave every sound component, and every report's properties, where they were.
import contentline { Component, Damage, Property, Recovered, Table }

const samples = ["BEGIN:A", "BEGIN:B", "BEGIN:C", "END:A", "END:B", "END:C", "X:", "junk"]

type Sample = Int where 0 <= it < 8

fn recovered_from(lines: [Text]) -> Recovered { contentline.parse_lossy(lines.join("\n"), Table()) }

fn never_ended(damage: Damage) -> Bool {
  damage.problems.any(problem => problem.reason == :never_ended)
}

// Each lost END goes after its report's last line. The junk keeps that component damaged.
fn with_ends(lines: [Text], damage: [Damage]) -> List<Text> {
  var mended = List<Text>()
  for index, line in lines {
    mended.push(line)
    for _, report in reverse damage {
      if report.last_line == index + 1 and never_ended(report) {
        mended.push("junk")
        mended.push("END:{report.name else panic("only a component can lack an END")}")
      }
    }
  }

  mended
}

fn salvage_of(recovered: Recovered) -> List<(Text?, List<Property>, List<Component>)> {
  recovered.damage.map(report => (report.name, report.properties, report.salvaged))
}

fn expect_mendable(choices: [Int]) {
  // No two properties are the same.
  lines = List.filled_by(choices.size, index => samples[choices[index]].replace("X", "{index}"))
  before = recovered_from(lines)
  after = recovered_from(with_ends(lines, before.damage))
  expect not after.damage.any(report => never_ended(report))
  expect after.components == before.components
  expect salvage_of(after) == salvage_of(before)
}

test "an END where each report stops moves no component" (choices: List<Sample>) {
  expect_mendable(choices.map(choice => Int(choice)))
}

// Generated files seldom have several lost ENDs and also a sound component.
test "the same goes for every file that begins a component and has five more lines" {
  for code in 0..samples.size.pow(5) {
    expect_mendable([0] + List.filled_by(5, index => code / samples.size.pow(index) % samples.size))
  }
}
