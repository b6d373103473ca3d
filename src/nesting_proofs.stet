// The Builder's state in the terms of nesting_rules.stet. This is only for proofs.
part of nesting

import ./damage_rules { are_between, are_real, begins_at, ends_line }
import ./nesting_rules { Frame, Nesting }

spec fn frame_of(open: Open) -> Frame {
  Frame {
    key: names.upper(open.component.name),
    outline: [Token.begin(open.component.name.bytes)] + entries_outline(open.component.entries),
    is_sound: open.problems.is_empty(),
  }
}

spec fn Builder.nesting(self) -> Nesting {
  Nesting {
    closed: entries_outline(@open[0].component.entries),
    open: @open[1..].map(open => frame_of(open)),
  }
}

// Nothing has been found wrong so far.
spec fn Builder.is_clean(self) -> Bool {
  @damage.is_empty() and every open in @open { open.problems.is_empty() }
}

// A token that's in place is taken as it is, and any other leaves something to report.
spec fn Builder.follows(self, before: Builder, token: Token) -> Bool {
  if before.nesting().after(token) is some(next) {
    @nesting() == next and @is_clean() == before.is_clean()
  } else {
    not @is_clean()
  }
}

// What an open component has noted about its lines is true. The file itself has no BEGIN.
spec fn has_true_lines(open: Open, is_file: Bool, source: [Placed]) -> Bool {
  open.first_line <= open.last_line
    and are_real(open.problems, source)
    and are_between(open.problems, open.first_line, open.last_line)
    and (is_file or begins_at(open.component.name, open.first_line, source))
    and ((is_file and open.problems.is_empty()) or ends_line(open.last_line, source))
}

// No open component has a line after this one.
spec fn Builder.latest(self) -> Int { @open[@open.size - 1].last_line }

spec fn Builder.comes_next(self, line: Line, token: Token) -> Bool {
  @latest() <= line.first <= line.last
    and @source.has(Placed { token, first: line.first, last: line.last })
}
