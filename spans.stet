// Finds which stretches of an order have nothing to do with each other. An option's position in the
// order is its level. Its span is the levels from there to the last that its value can bear on.
//
// Spans nest like the branches of a tree. Once the options of the spans around them have values,
// two that are side by side are independent, so the diagram needn't remember one during the other.
// layout.stet has an example.
import ./rules { Formula }

internal data Span {
  // The first level that's past this span.
  end: Size,
  // The end of the span that this one is directly inside, or else the number of levels.
  limit: Size,
  // The level of the span that's just before this one and beside it, if there is one.
  previous: Size? = none,
}

// The span of each level. `levels` has the level of each option that the formula mentions.
internal fn spans_for(formula: Formula, levels: [Size?], level_count: Size) -> List<Span> {
  claim result.size == level_count and are_nested(result)

  var last_tied = List<Size>.filled_by(level_count, level => level)
  _ = tie(formula, levels, edit last_tied)

  var spans = List.filled(level_count, Span { end: level_count, limit: level_count })
  for level in reverse 0..level_count {
    var end = level + 1
    while end <= last_tied[level] { end = spans[end].end }
    spans[level].end = end
  }

  for level in 0..level_count {
    Span { end, limit, .. } = spans[level]
    if level + 1 < end { spans[level + 1].limit = end }
    if end < limit {
      spans[end] = Span { end: spans[end].end, limit, previous: level }
    }
  }

  for level in 0..level_count {
    if not fits_in(spans, level) { panic("spans are nested") }
  }

  prove every outer, span in spans {
    every inner in outer + 1..span.end { spans[inner].end <= span.end }
  } by {
    limits_shrink(spans, outer + 1, inner)
  }

  spans
}

// Returns the levels that a formula mentions, and raises the entry of each to the last level that
// it has to be remembered for.
fn tie(formula: Formula, levels: [Size?], edit last_tied: List<Size>) -> List<Size> {
  var mentioned = List<Size>(), lasts = List<Size>()
  match formula {
    :equals(option, _) => return [levels[option] else panic("a mentioned option has a level")]
    :all_of(parts) | :any_of(parts) | :at_most(_, parts) => for part in parts {
      own = tie(part, levels, edit last_tied)
      if own.max() is some(last) { lasts.push(last) }
      mentioned.extend(own)
    }
  }

  // Once all but one of its parts are settled, `any_of` is either met or comes down to that part.
  // So a switch may turn on a whole tree of rules without tying their options to each other.
  lasts.sort()
  tied_up_to = match formula {
    :at_most(_, _) => lasts.last()
    :any_of(_) => lasts.get(lasts.size - 2)
    else => none
  }

  for level in mentioned {
    if tied_up_to is some(bound) and level <= bound {
      last_tied[level] = max(last_tied[level], lasts[lasts.size - 1])
    }
  }

  mentioned
}

// Whether a span agrees with the first one inside it, and with the next one beside it.
fn fits_in(spans: [Span], level: Size) -> Bool {
  claim result == is_linked(spans, level)

  Span { end, limit, .. } = spans[level]
  level < end <= limit <= spans.size
    and (level > 0 or limit == spans.size)
    and (level + 1 == end or spans[level + 1].limit == end)
    and (end == limit or spans[end].limit == limit)
}

// The claims above are written in terms of these definitions, which are never compiled.

internal spec fn are_nested(spans: [Span]) -> Bool {
  (every level in 0..spans.size { is_linked(spans, level) }) and every outer, span in spans {
    every inner in outer + 1..span.end { end_of(spans, inner) <= span.end }
  }
}

internal spec fn end_of(spans: [Span], level: Int) -> Size {
  if spans.get(level) is some(span) { span.end } else { 0 }
}

spec fn is_linked(spans: [Span], level: Int) -> Bool {
  Span { end, limit, .. } = spans.get(level) else return false
  level < end <= limit <= spans.size
    and (level > 0 or limit == spans.size)
    and (level + 1 == end or spans[level + 1].limit == end)
    and (end == limit or spans[end].limit == limit)
}

proof fn limits_shrink(spans: [Span], from: Int, level: Int) {
  require every each in 0..spans.size { is_linked(spans, each) }
  require 0 <= from <= level < spans.size and level < spans[from].limit
  decreases level - from
  claim spans[level].limit <= spans[from].limit

  if from < level {
    limits_shrink(spans, if level < spans[from].end { from + 1 } else { spans[from].end }, level)
  }
}
