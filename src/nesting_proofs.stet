// The Builder's state in the terms of nesting_rules.stet. This is only for proofs.
part of nesting

import ./damage_rules {
  are_between, are_real, begins_at, contains, covers, ends_line, is_salvaged, names_line,
}
import ./nesting_rules { Frame, Nesting, is_one_component }

spec fn frame_of(open: Open) -> Frame {
  Frame {
    key: names.upper(open.component.name),
    outline: [Token.begin(open.component.name.bytes)] + entries_outline(open.component.entries),
    is_sound: open.problems.is_empty(),
  }
}

spec fn Builder.nesting(self) -> Nesting {
  Nesting {
    closed: entries_outline(@open[0].component.entries),
    open: @open[1..].map(open => frame_of(open)),
  }
}

// Nothing has been found wrong so far.
spec fn Builder.is_clean(self) -> Bool {
  @damage.is_empty() and every open in @open { open.problems.is_empty() }
}

// A token that's in place is taken as it is, and any other leaves something to report.
spec fn Builder.follows(self, before: Builder, token: Token) -> Bool {
  if before.nesting().after(token) is some(next) {
    @nesting() == next
      and @is_clean() == before.is_clean()
      and if token is :end(_) and before.nesting().open.last() is some(top) {
        @holds(top.outline + [token])
      }
  } else {
    not @is_clean()
  }
}

// What an open component has noted about its lines is true. The file itself has no BEGIN.
spec fn has_true_lines(open: Open, is_file: Bool, source: [Placed]) -> Bool {
  open.first_line <= open.last_line
    and are_real(open.problems, source)
    and are_between(open.problems, open.first_line, open.last_line)
    and (is_file or begins_at(open.component.name, open.first_line, source))
    and ((is_file and open.problems.is_empty()) or ends_line(open.last_line, source))
}

// No open component has a line after this one.
spec fn Builder.latest(self) -> Int { @open[@open.size - 1].last_line }

spec fn Builder.comes_next(self, line: Line, token: Token) -> Bool {
  @latest() <= line.first <= line.last
    and @source.has(Placed { token, first: line.first, last: line.last })
}

// What a line says is in one of the components among these entries.
spec fn is_in_child(entries: [Entry], token: Token) -> Bool {
  token is not :unreadable(_) and any entry in entries {
    entry is :component(child) and nesting_rules.outline(child).has(token)
  }
}

// The line is this component's BEGIN or one of its properties, and is in its range.
spec fn is_own_line(open: Open, line: Placed) -> Bool {
  open.first_line <= line.first and line.last <= open.last_line and match line.token {
    :begin(name) => name == open.component.name.bytes
    :property(said) => any entry in open.component.entries {
      entry is :property(property) and property_rules.property_bytes(property) == said
    }

    else => false
  }
}

spec fn has_line(open: Open, is_file: Bool, line: Placed) -> Bool {
  opaque

  names_line(open.problems, line)
    or is_in_child(open.component.entries, line.token)
    or (not is_file and is_own_line(open, line))
}

spec fn Builder.accounts_for(self, line: Placed) -> Bool {
  (any damage in @damage { covers(damage, line) })
    or any at in 0..@open.size { has_line(@open[at], at == 0, line) }
}

spec fn has_child(open: Open, tokens: [Token]) -> Bool {
  any entry in open.component.entries { entry is :component(child) and contains(child, tokens) }
}

// A sound component with this outline has ended, and is still held somewhere.
spec fn Builder.holds(self, tokens: [Token]) -> Bool {
  is_salvaged(tokens, @damage) or any open in @open { has_child(open, tokens) }
}

spec fn Builder.lost_nothing(self, before: Builder) -> Bool {
  @lost_no_line(before) and @lost_no_component(before)
}

// The tokens of each run of the file's lines.
spec fn runs_in(source: [Placed]) -> List<List<Token>> {
  opaque

  range_list(0, source.size + 1).flat_map(end => runs_to(source, end))
}

spec fn runs_to(source: [Placed], end: Int) -> List<List<Token>> {
  require 0 <= end <= source.size

  range_list(0, end).map(start => source[start..end].map(line => line.token))
}

proof fn runs_are_listed(source: [Placed], start: Int, end: Int) {
  require 0 <= start < end <= source.size
  claim runs_in(source).has(source[start..end].map(line => line.token))

  prove runs_to(source, end)[start] == source[start..end].map(line => line.token)
  prove range_list(0, source.size + 1)[end] == end
}

spec fn Builder.lost_no_component(self, before: Builder) -> Bool {
  every run in runs_in(@source) {
    if before.holds(run) { @holds(run) }
  }
}

spec fn Builder.lost_no_line(self, before: Builder) -> Bool {
  every line in @source {
    if before.accounts_for(line) { @accounts_for(line) }
  }
}

spec fn Builder.took(self, before: Builder, line: Line, token: Token) -> Bool {
  @lost_nothing(before) and @accounts_for(Placed { token, first: line.first, last: line.last })
}

// The first `count` of each have the same names, first lines and problems.
spec fn have_same_heads(after: [Open], before: [Open], count: Int) -> Bool {
  count <= after.size and count <= before.size and every at in 0..count {
    after[at].component.name == before[at].component.name
      and after[at].first_line == before[at].first_line
      and after[at].problems == before[at].problems
  }
}

// The innermost component has gone into its parent if it was sound, and otherwise into the damage.
spec fn Builder.has_closed(self, before: Builder) -> Bool {
  size = @open.size
  if before.open.size != size + 1 { return false }
  top = before.open[size]
  parent = @open[size - 1]
  earlier = before.open[size - 1]
  if @open[..size - 1] != before.open[..size - 1] { return false }
  if parent.component.name != earlier.component.name or parent.problems != earlier.problems {
    return false
  }

  if parent.first_line != earlier.first_line or parent.last_line < earlier.last_line {
    return false
  }

  if top.problems.is_empty() {
    return @damage == before.damage
      and parent.component.entries == earlier.component.entries + [Entry.component(top.component)]
  }

  report = @damage.last() else return false
  @damage == before.damage + [report]
    and parent.component.entries == earlier.component.entries
    and report.name is not none
    and report.problems == top.problems
    and report.first_line == top.first_line
    and report.last_line == top.last_line
    and every entry in top.component.entries {
      if entry is :component(child) { report.salvaged.has(child) }
    }
}

proof fn outline_has_line(open: Open, line: Placed) {
  require open.problems.is_empty(), has_line(open, false, line)
  claim line.token is not :unreadable(_), nesting_rules.outline(open.component).has(line.token)
}

proof fn closing_keeps_line(before: Builder, after: Builder, at: Int, line: Placed) {
  require after.has_closed(before),
    0 <= at < before.open.size,
    has_line(before.open[at], at == 0, line)
  claim after.accounts_for(line)

  if at == after.open.size and before.open[at].problems.is_empty() {
    outline_has_line(before.open[at], line)
  }
}

proof fn closing_keeps_component(before: Builder, after: Builder, tokens: [Token]) {
  require after.has_closed(before)
  claim if before.holds(tokens) { after.holds(tokens) }

  size = after.open.size
  top = before.open[size]
  if has_child(top, tokens) and top.problems.is_empty() { prove contains(top.component, tokens) }
}

proof fn closing_loses_nothing(before: Builder, after: Builder) {
  require after.has_closed(before)
  claim after.lost_nothing(before)

  prove every tokens in runs_in(after.source) {
    if before.holds(tokens) { after.holds(tokens) }
  } by {
    closing_keeps_component(before, after, tokens)
  }

  prove every line in after.source {
    every at in 0..before.open.size {
      if has_line(before.open[at], at == 0, line) { after.accounts_for(line) }
    }
  } by {
    closing_keeps_line(before, after, at, line)
  }
}

proof fn finishing_loses_nothing(builder: Builder, sound: [Component], sorted: [Damage]) {
  require builder.open.size == 1, builder.open[0].problems.is_empty()
  require every entry in builder.open[0].component.entries {
    if entry is :component(child) { sound.has(child) }
  }

  require every damage in builder.damage { sorted.has(damage) }
  claim every line in builder.source {
    if builder.accounts_for(line) {
      damage_rules.has_token(sound, line.token) or any damage in sorted { covers(damage, line) }
    }
  }
}

// If the tokens are in place so far, the components that they leave open are the innermost ones.
spec fn is_under_way(nesting: Nesting, tokens: [Token]) -> Bool {
  if nested(tokens) is some(run) {
    run.open.size <= nesting.open.size
      and nesting.open[nesting.open.size - run.open.size..] == run.open
  }
}

// What came before a run of lines makes no difference to the components in it.
spec fn Builder.follows_runs(self, seen: [Token]) -> Bool {
  opaque

  (every start in 0..=seen.size { is_under_way(@nesting(), seen[start..]) })
    and every end in 0..=seen.size {
      every start in 0..end {
        if is_one_component(seen[start..end]) { @holds(seen[start..end]) }
      }
    }
}

proof fn run_goes_on(before: Builder, after: Builder, run: [Token], token: Token) {
  require is_under_way(before.nesting(), run)
  require after.follows(before, token)
  claim is_under_way(after.nesting(), run + [token])
  claim if is_one_component(run + [token]) { after.holds(run + [token]) }

  nesting_rules.nesting_keeps_tokens(run)
  prove (run + [token])[..run.size] == run
}

proof fn runs_go_on(before: Builder, after: Builder, seen: [Token], token: Token) {
  require before.follows_runs(seen), after.follows(before, token), after.lost_no_component(before)
  require seen.size <= after.source.size, seen == after.source[..seen.size].map(line => line.token)
  claim after.follows_runs(seen + [token])

  longer = seen + [token]
  prove every start in 0..=seen.size {
    is_under_way(after.nesting(), longer[start..])
      and if is_one_component(longer[start..]) { after.holds(longer[start..]) }
  } by {
    run_goes_on(before, after, seen[start..], token)
  }

  prove every end in 0..=seen.size {
    every start in 0..end { longer[start..end] == seen[start..end] }
  }

  prove every end in 0..=seen.size {
    every start in 0..end {
      if before.holds(seen[start..end]) { after.holds(seen[start..end]) }
    }
  } by {
    runs_are_listed(after.source, start, end)
  }
}

spec fn tokens_in(lines: [Placed]) -> List<Token> { lines.map(line => line.token) }

proof fn runs_stay_held(before: Builder, after: Builder) {
  spec tokens = tokens_in(after.source)

  require before.follows_runs(tokens), after.lost_no_component(before)

  claim every end in 0..=tokens.size {
    every start in 0..end {
      if is_one_component(tokens[start..end]) { after.holds(tokens[start..end]) }
    }
  } by {
    runs_are_listed(after.source, start, end)
  }
}
