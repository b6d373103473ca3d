// The Builder's state in the terms of nesting_rules.stet.
part of nesting

import ../rules/damage_rules {
  are_between, are_real, begins_at, contains, covers, ends_line, is_among, is_in_sound_component,
  is_said_between, is_salvaged, names_line,
}
import ../rules/nesting_rules { Frame, Nesting, is_one_component }
import ./damage_proofs { is_ascending }

spec fn frame_of(open: Open) -> Frame {
  Frame {
    key: upper(open.component.name),
    outline: [Token.begin(open.component.name.bytes)] + entries_outline(open.component.entries),
    is_sound: open.problems.is_empty(),
  }
}

spec fn Builder.nesting(self) -> Nesting {
  Nesting {
    closed: entries_outline(@open[0].component.entries),
    open: @open[1..].map(open => frame_of(open)),
  }
}

// Nothing has been found wrong so far.
spec fn Builder.is_clean(self) -> Bool {
  @damage.is_empty() and every open in @open { open.problems.is_empty() }
}

spec fn Builder.is_in_unended(self) -> Bool { @unended.has(@open[@open.size - 1].first_line) }

spec fn Builder.is_in_damaged(self) -> Bool { not @open[@open.size - 1].problems.is_empty() }

// A token that's in place is taken as it is, and any other leaves something to report. So does a
// BEGIN that stops a component that's known to have no END. A damaged component may skip a
// property.
spec fn Builder.follows(self, before: Builder, token: Token) -> Bool {
  next = before.nesting().after(token) else return not @is_clean()
  if token is :begin(_) and before.is_in_unended() and not @is_clean() {
    return @nesting().open.last() == next.open.last()
  }

  if token is :property(_) and before.is_in_damaged() { return @is_in_damaged() }

  @nesting() == next
    and @is_clean() == before.is_clean()
    and @blames_no_more(before)
    and if token is :end(_) and before.nesting().open.last() is some(top) {
      @holds(top.outline + [token])
    }
}

spec fn Builder.blames_no_more(self, before: Builder) -> Bool {
  every each in @damage { each.name is none or before.damage.has(each) }
}

// The first `count` components were open before, and so was any that has been reported since.
spec fn Builder.comes_from(self, before: Builder, count: Int) -> Bool {
  count <= @open.size
    and count <= before.open.size
    and (every at in 0..count { @open[at].first_line == before.open[at].first_line })
    and every each in @damage {
      each.name is none
        or before.damage.has(each)
        or any at in 1..before.open.size { before.open[at].first_line == each.first_line }
    }
}

spec fn Builder.only_closed(self, before: Builder) -> Bool { @comes_from(before, @open.size) }

// Only a BEGIN opens a component, which has that line's number.
spec fn Builder.moved_on(self, before: Builder, number: Int, token: Token) -> Bool {
  if token is not :begin(_) { return @only_closed(before) }
  @comes_from(before, @open.size - 1) and @open[@open.size - 1].first_line == number
}

// What an open component has noted about its lines is true. The file itself has no BEGIN.
spec fn has_true_lines(open: Open, is_file: Bool, source: [Placed]) -> Bool {
  open.first_line <= open.last_line
    and are_real(open.problems, source)
    and are_between(open.problems, open.first_line, open.last_line)
    and (is_file or begins_at(open.component.name, open.first_line, source))
    and ((is_file and open.problems.is_empty()) or ends_line(open.last_line, source))
    and every entry in open.component.entries {
      if entry is :property(property) {
        is_said_between(property, open.first_line, open.last_line, source)
      }
    }
}

// No open component has a line after this one.
spec fn Builder.latest(self) -> Int { @open[@open.size - 1].last_line }

spec fn Builder.comes_next(self, position: Position, token: Token) -> Bool {
  @latest() <= position.first <= position.last and @source.has(position.placed(token))
}

// What a line says is in one of the components among these entries.
spec fn is_in_child(entries: [Entry], token: Token) -> Bool {
  token is not :unreadable(_) and any entry in entries {
    entry is :component(child) and nesting_rules.outline(child).has(token)
  }
}

// The line is this component's BEGIN, one of its properties or the rest of a damaged one, and is in
// its range.
spec fn is_own_line(open: Open, line: Placed) -> Bool {
  open.first_line <= line.first and line.last <= open.last_line and match line.token {
    :begin(name) => name == open.component.name.bytes
    :property(said) => (line.is_continuation and not open.problems.is_empty())
      or any entry in open.component.entries {
        entry is :property(property) and property_rules.property_bytes(property) == said
      }

    else => false
  }
}

spec fn has_line(open: Open, is_file: Bool, line: Placed) -> Bool {
  opaque

  names_line(open.problems, line)
    or is_in_child(open.component.entries, line.token)
    or (not is_file and is_own_line(open, line))
}

spec fn Builder.accounts_for(self, line: Placed) -> Bool {
  (any damage in @damage { covers(damage, line) })
    or any at in 0..@open.size { has_line(@open[at], at == 0, line) }
}

spec fn has_child(open: Open, tokens: [Token]) -> Bool {
  any entry in open.component.entries { entry is :component(child) and contains(child, tokens) }
}

// A sound component with this outline has ended, and is still held somewhere.
spec fn Builder.holds(self, tokens: [Token]) -> Bool {
  is_salvaged(tokens, @damage) or any open in @open { has_child(open, tokens) }
}

spec fn Builder.lost_nothing(self, before: Builder) -> Bool {
  @lost_no_line(before) and @lost_no_component(before)
}

// The tokens of each run of the file's lines.
spec fn runs_in(source: [Placed]) -> List<List<Token>> {
  opaque

  range_list(0, source.size + 1).flat_map(end => runs_to(source, end))
}

spec fn runs_to(source: [Placed], end: Int) -> List<List<Token>> {
  require 0 <= end <= source.size

  range_list(0, end).map(start => source[start..end].map(line => line.token))
}

proof fn runs_are_listed(source: [Placed], start: Int, end: Int) {
  require 0 <= start < end <= source.size
  claim runs_in(source).has(source[start..end].map(line => line.token))

  prove runs_to(source, end)[start] == source[start..end].map(line => line.token)
  prove range_list(0, source.size + 1)[end] == end
}

spec fn Builder.lost_no_component(self, before: Builder) -> Bool {
  every run in runs_in(@source) {
    if before.holds(run) { @holds(run) }
  }
}

spec fn Builder.lost_no_line(self, before: Builder) -> Bool {
  every line in @source {
    if before.accounts_for(line) { @accounts_for(line) }
  }
}

spec fn Builder.took(self, before: Builder, position: Position, token: Token) -> Bool {
  @lost_nothing(before) and @accounts_for(position.placed(token))
}

// The first `count` of each have the same names, first lines and problems.
spec fn have_same_heads(after: [Open], before: [Open], count: Int) -> Bool {
  count <= after.size and count <= before.size and every at in 0..count {
    after[at].component.name == before[at].component.name
      and after[at].first_line == before[at].first_line
      and after[at].problems == before[at].problems
  }
}

// The innermost component has gone into its parent if it was sound, and otherwise into the damage.
spec fn Builder.has_closed(self, before: Builder) -> Bool {
  size = @open.size
  if before.open.size != size + 1 { return false }
  top = before.open[size]
  parent = @open[size - 1]
  earlier = before.open[size - 1]
  if @open[..size - 1] != before.open[..size - 1] { return false }
  if parent.component.name != earlier.component.name or parent.problems != earlier.problems {
    return false
  }

  if parent.first_line != earlier.first_line or parent.last_line < earlier.last_line {
    return false
  }

  if top.problems.is_empty() {
    return @damage == before.damage
      and parent.component.entries == earlier.component.entries + [Entry.component(top.component)]
  }

  report = @damage.last() else return false
  @damage == before.damage + [report]
    and parent.component.entries == earlier.component.entries
    and report.name is not none
    and report.problems == top.problems
    and report.first_line == top.first_line
    and report.last_line == top.last_line
    and every entry in top.component.entries {
      match entry {
        :property(property) => report.properties.has(property)
        :component(child) => report.salvaged.has(child)
      }
    }
}

proof fn outline_has_line(open: Open, line: Placed) {
  require open.problems.is_empty(), has_line(open, false, line)
  claim line.token is not :unreadable(_), nesting_rules.outline(open.component).has(line.token)
}

proof fn closing_keeps_line(before: Builder, after: Builder, at: Int, line: Placed) {
  require after.has_closed(before),
    0 <= at < before.open.size,
    has_line(before.open[at], at == 0, line)
  claim after.accounts_for(line)

  if at == after.open.size and before.open[at].problems.is_empty() {
    outline_has_line(before.open[at], line)
  }
}

proof fn closing_keeps_component(before: Builder, after: Builder, tokens: [Token]) {
  require after.has_closed(before)
  claim if before.holds(tokens) { after.holds(tokens) }

  size = after.open.size
  top = before.open[size]
  if has_child(top, tokens) and top.problems.is_empty() { prove contains(top.component, tokens) }
}

proof fn closing_loses_nothing(before: Builder, after: Builder) {
  require after.has_closed(before)
  claim after.lost_nothing(before)

  prove every tokens in runs_in(after.source) {
    if before.holds(tokens) { after.holds(tokens) }
  } by {
    closing_keeps_component(before, after, tokens)
  }

  prove every line in after.source {
    every at in 0..before.open.size {
      if has_line(before.open[at], at == 0, line) { after.accounts_for(line) }
    }
  } by {
    closing_keeps_line(before, after, at, line)
  }
}

proof fn finishing_loses_nothing(builder: Builder, sound: [Component], sorted: [Damage]) {
  require builder.open.size == 1, builder.open[0].problems.is_empty()
  require every entry in builder.open[0].component.entries {
    if entry is :component(child) { sound.has(child) }
  }

  require every damage in builder.damage { sorted.has(damage) }
  claim every line in builder.source {
    if builder.accounts_for(line) {
      damage_rules.has_token(sound, line.token) or any damage in sorted { covers(damage, line) }
    }
  }
}

spec fn are_unsound(numbers: Set<Int>, source: [Placed]) -> Bool {
  every number in numbers { not is_in_sound_component(number, source) }
}

spec fn is_sound_run(source: [Placed], start: Int, end: Int) -> Bool {
  0 <= start < end <= source.size and is_one_component(tokens_in(source)[start..end])
}

// The components that these tokens leave open are the innermost ones.
spec fn is_under_way(nesting: Nesting, tokens: [Token]) -> Bool {
  nested(tokens) is some(run)
    and run.open.size <= nesting.open.size
    and nesting.open[nesting.open.size - run.open.size..] == run.open
}

// Just the innermost `depth` components began in this run of lines, and the others before it.
spec fn Builder.has_begun(self, depth: Int, start: Int, end: Int) -> Bool {
  require 0 <= start < end <= @source.size

  every at in 1..@open.size {
    if at < @open.size - depth {
      @open[at].first_line < @source[start].first
    } else {
      is_among(@open[at].first_line, @source, start, end)
    }
  }
}

// What's true of a sound run of lines, once `count` of the file's have been read.
spec fn Builder.follows_run(self, start: Int, end: Int, count: Int) -> Bool {
  opaque

  require 0 <= start < end <= @source.size

  tokens = tokens_in(@source)
  if count <= start { return @has_begun(0, start, end) }
  if count < end {
    return is_under_way(@nesting(), tokens[start..count])
      and nested(tokens[start..count]) is some(run)
      and @has_begun(run.open.size, start, end)
  }

  @holds(tokens[start..end])
    and every at in 1..@open.size { not is_among(@open[at].first_line, @source, start, end) }
}

// What's around a sound run of lines makes no difference to the components in it.
spec fn Builder.follows_runs(self, count: Int) -> Bool {
  opaque

  blames_no_sound_component(@damage, @source) and every end in 0..=@source.size {
    every start in 0..end {
      if is_sound_run(@source, start, end) { @follows_run(start, end, count) }
    }
  }
}

// `after` has also read the line at `count`.
spec fn has_read(before: Builder, after: Builder, count: Int) -> Bool {
  0 <= count < before.source.size
    and after.source == before.source
    and is_ascending(before.source)
    and are_unsound(before.unended, before.source)
    and after.follows(before, before.source[count].token)
    and after.moved_on(before, before.source[count].first, before.source[count].token)
    and after.lost_no_component(before)
}

// No sound component is known to have no END, so each of its lines is taken as it is.
proof fn run_is_not_stopped(builder: Builder, start: Int, end: Int, count: Int) {
  require is_sound_run(builder.source, start, end), start < count < end
  require builder.follows_run(start, end, count), are_unsound(builder.unended, builder.source)
  claim not builder.is_in_unended(), not builder.is_in_damaged()
  claim builder.nesting().after(builder.source[count].token) is not none

  tokens = tokens_in(builder.source)
  nesting_proofs.component_stays_open(tokens[start..end], count - start)
  nesting_proofs.nesting_keeps_tokens(tokens[start..count])

  // The innermost component began in this run, and `unended` has no such line.
  prove is_in_sound_component(builder.open[builder.open.size - 1].first_line, builder.source)
}

proof fn run_begins(before: Builder, after: Builder, start: Int, end: Int) {
  require has_read(before, after, start), is_sound_run(before.source, start, end)
  require before.follows_run(start, end, start)
  claim after.follows_run(start, end, start + 1)

  tokens = tokens_in(before.source)
  nesting_proofs.component_stays_open(tokens[start..end], 1)
}

proof fn tokens_go_on(before: Builder, after: Builder, run: [Token], token: Token) {
  require is_under_way(before.nesting(), run), nested(run + [token]) is not none
  require after.follows(before, token), not before.is_in_unended(), not before.is_in_damaged()
  claim is_under_way(after.nesting(), run + [token])
  claim if is_one_component(run + [token]) { after.holds(run + [token]) }

  nesting_proofs.nesting_keeps_tokens(run)
}

proof fn run_goes_on(before: Builder, after: Builder, start: Int, end: Int, count: Int) {
  require has_read(before, after, count), is_sound_run(before.source, start, end)
  require start < count < end, before.follows_run(start, end, count)
  claim after.follows_run(start, end, count + 1)

  tokens = tokens_in(before.source)
  run_is_not_stopped(before, start, end, count)
  nesting_proofs.component_stays_open(tokens[start..end], count - start)
  prove tokens[start..end][..count - start] == tokens[start..count]
  prove tokens[start..end][..count - start + 1] == tokens[start..count + 1]
  prove tokens[start..count + 1] == tokens[start..count] + [tokens[count]]
  tokens_go_on(before, after, tokens[start..count], tokens[count])
  prove is_among(before.source[count].first, before.source, start, end)
}

proof fn run_is_left_alone(before: Builder, after: Builder, start: Int, end: Int, count: Int) {
  require has_read(before, after, count), is_sound_run(before.source, start, end)
  require count < start or end <= count, before.follows_run(start, end, count)
  claim after.follows_run(start, end, count + 1)

  runs_are_listed(after.source, start, end)
  prove not is_among(before.source[count].first, before.source, start, end)
}

spec fn is_between_runs(source: [Placed], count: Int) -> Bool {
  every end in 0..=source.size {
    every start in 0..end {
      not (start < count < end and is_sound_run(source, start, end))
    }
  }
}

// Between sound runs, no component that's open is in one.
proof fn closing_blames_no_run(before: Builder, after: Builder, count: Int) {
  require before.follows_runs(count), is_between_runs(before.source, count)
  require after.comes_from(before, 0)
  claim blames_no_sound_component(after.damage, before.source)

  prove every at in 1..before.open.size {
    every end in 0..=before.source.size {
      every start in 0..end {
        if is_sound_run(before.source, start, end) {
          not is_among(before.open[at].first_line, before.source, start, end)
        }
      }
    }
  } by {
    unfold before.follows_run(start, end, count)
  }
}

proof fn runs_go_on(before: Builder, after: Builder, count: Int) {
  require has_read(before, after, count), before.follows_runs(count)
  claim after.follows_runs(count + 1)

  prove every end in 0..=after.source.size {
    every start in 0..end {
      if is_sound_run(after.source, start, end) { after.follows_run(start, end, count + 1) }
    }
  } by {
    if count == start {
      run_begins(before, after, start, end)
    } else if start < count < end {
      run_goes_on(before, after, start, end, count)
    } else {
      run_is_left_alone(before, after, start, end, count)
    }
  }

  prove every end in 0..=after.source.size {
    every start in 0..end {
      if start < count < end and is_sound_run(after.source, start, end) {
        after.blames_no_more(before)
      }
    }
  } by {
    run_is_not_stopped(before, start, end, count)
  }

  if is_between_runs(before.source, count) { closing_blames_no_run(before, after, count) }
}

proof fn runs_stay_held(before: Builder, after: Builder) {
  spec tokens = tokens_in(after.source)

  require after.source == before.source, before.follows_runs(tokens.size)
  require after.lost_no_component(before), after.only_closed(before)

  claim blames_no_sound_component(after.damage, after.source) by {
    closing_blames_no_run(before, after, tokens.size)
  }

  claim every end in 0..=tokens.size {
    every start in 0..end {
      if is_one_component(tokens[start..end]) { after.holds(tokens[start..end]) }
    }
  } by {
    runs_are_listed(after.source, start, end)
    unfold before.follows_run(start, end, tokens.size)
  }
}
