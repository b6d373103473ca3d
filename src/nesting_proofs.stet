// The Builder's state in the terms of nesting_rules.stet. This is only for proofs.
part of nesting

import ./nesting_rules { Frame, Nesting }

spec fn frame_of(open: Open) -> Frame {
  Frame {
    key: names.upper(open.component.name),
    outline: [Token.begin(open.component.name.bytes)] + entries_outline(open.component.entries),
    is_sound: open.problems.is_empty(),
  }
}

spec fn Builder.nesting(self) -> Nesting {
  Nesting {
    closed: entries_outline(@open[0].component.entries),
    open: @open[1..].map(open => frame_of(open)),
  }
}

// Nothing has been found wrong so far.
spec fn Builder.is_clean(self) -> Bool {
  @damage.is_empty() and every open in @open { open.problems.is_empty() }
}

// A token that's in place is taken as it is, and any other leaves something to report.
spec fn Builder.follows(self, before: Builder, token: Token) -> Bool {
  if before.nesting().after(token) is some(next) {
    @nesting() == next and @is_clean() == before.is_clean()
  } else {
    not @is_clean()
  }
}
