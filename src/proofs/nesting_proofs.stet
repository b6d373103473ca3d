// Why nesting keeps every token, and a component stays open until its END.

import ../rules/nesting_rules { Token, is_one_component, nested }

pub proof fn nesting_keeps_tokens(tokens: [Token]) {
  decreases tokens.size
  claim if nested(tokens) is some(nesting) {
    nesting.closed + nesting.open.flat_map(frame => frame.outline) == tokens
      and every frame in nesting.open { frame.is_sound }
  }

  if tokens.size > 0 { nesting_keeps_tokens(tokens[..tokens.size - 1]) }
}

proof fn start_is_nested(tokens: [Token], count: Int) {
  require 0 <= count <= tokens.size
  decreases tokens.size
  claim if nested(tokens) is some(whole) {
    nested(tokens[..count]) is some(start) and start.closed.size <= whole.closed.size
  }

  if count < tokens.size { start_is_nested(tokens[..tokens.size - 1], count) }
}

pub proof fn component_stays_open(tokens: [Token], count: Int) {
  require is_one_component(tokens), 0 < count < tokens.size
  claim nested(tokens[..count]) is some(start)
    and start.open.size > 0
    and start.after(tokens[count]) is some(next)
    and nested(tokens[..count + 1]) == next

  start_is_nested(tokens[..tokens.size - 1], count)
  start_is_nested(tokens, count + 1)
}
