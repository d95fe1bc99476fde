// Fills a layer from its quotes. This is the rule that decides who gets what at closing.
import ../share/quotes { Quote, Terms }
import ../share/rounds { Cap, is_above_cap }
import ../share/shares { Share }
import ../share/tower { FilledLayer, Line, total_signed }

// Adds a round's lines to those that the layer has so far.
pub fn fill(so_far: FilledLayer, round_number: Int, quotes: [Quote], cap: Cap?) -> FilledLayer {
  spec added = result.lines[so_far.lines.size..]
  claim result.layer == so_far.layer and is_filled_by_rule(so_far.lines, result.lines, cap)
  claim identical(result.lines[..so_far.lines.size], so_far.lines)
  claim is_permutation(added.map(line => line.quote), quotes)
  claim every line in added {
    line.round_number == round_number and (line.signed == 0 or is_within(line, cap))
  }

  // So the result always meets the `where` of its type, and is never filled beyond 100%.
  claim never panics

  FilledLayer {
    layer: so_far.layer,
    lines: so_far.lines + lines_for(so_far.gap(), round_number, quotes, cap),
  }
}

// Shares out what's `open` of a layer.
fn lines_for(open: Share, round_number: Int, quotes: [Quote], cap: Cap?) -> List<Line> {
  // Every quote is considered once, cheapest first, and the earlier of two at the same price.
  claim is_permutation(result.map(line => line.quote), quotes) and is_ranked(result)
  claim every line in result { line.round_number == round_number }

  // Each is trimmed to the room that's left, and gets nothing if that's below its minimum, or
  // if its price is above the cap.
  claim follows_rule(result, open, cap)
  claim 0 <= total_signed(result) <= open
  claim never panics

  // The client never pays a price that the broker had ruled out.
  claim if cap is some(highest) {
    every line in result { line.signed == 0 or line.quote.terms.price <= highest }
  }

  // The client is never left with a gap that an insurer had offered to take within the cap.
  claim every line in result { not would_take(line, open - total_signed(result), cap) }

  // No insurer is signed for a share that one ahead of it had offered to take.
  claim keeps_priority(result, cap)

  ranked = quotes.sorted_by(quote => (quote.terms.price, quote.sent_at))
  var lines = List<Line>(), room: Share = open
  for at, quote in ranked {
    invariant lines.map(line => line.quote) == ranked[..at]
    invariant room == open - total_signed(lines) and follows_rule(lines, open, cap)
    invariant every line in lines { not would_take(line, room, cap) }
    invariant keeps_priority(lines, cap)

    signed = share_for(quote.terms, room, cap)
    lines.push(Line { quote, signed, round_number })
    room -= signed
  }

  lines
}

fn share_for(terms: Terms, room: Share, cap: Cap?) -> Share {
  if is_above_cap(terms.price, cap) or room < terms.minimum { 0 } else { min(terms.share, room) }
}

// What has to be true of each layer that's saved, whatever code filled it: its earlier lines stand,
// and the rest share out what those left open.
pub spec fn is_filled_by_rule(earlier: [Line], lines: [Line], cap: Cap?) -> Bool {
  earlier.size <= lines.size
    and lines[..earlier.size] == earlier
    and follows_rule(lines[earlier.size..], 100 - total_signed(earlier), cap)
    and is_ranked(lines[earlier.size..])
}

spec fn is_ranked(lines: [Line]) -> Bool {
  every i in 1..lines.size { not goes_before(lines[i].quote, lines[i - 1].quote) }
}

spec fn goes_before(a: Quote, b: Quote) -> Bool {
  a.terms.price < b.terms.price or (a.terms.price == b.terms.price and a.sent_at < b.sent_at)
}

spec fn follows_rule(lines: [Line], open: shares.Percent, cap: Cap?) -> Bool {
  every i, line in lines {
    trimmed = min(line.quote.terms.share, open - total_signed(lines[..i]))
    line.signed
      == if is_within(line, cap) and trimmed >= line.quote.terms.minimum { trimmed } else { 0 }
  }
}

spec fn keeps_priority(lines: [Line], cap: Cap?) -> Bool {
  every j, later in lines {
    every i in 0..j { not would_take(lines[i], later.signed, cap) }
  }
}

// Whether this line's insurer could have been given some of `extra`, on the terms that it quoted.
spec fn would_take(line: Line, extra: shares.Percent, cap: Cap?) -> Bool {
  extra > 0
    and is_within(line, cap)
    and line.signed < line.quote.terms.share
    and line.signed + extra >= line.quote.terms.minimum
}

spec fn is_within(line: Line, cap: Cap?) -> Bool {
  if cap is some(highest) { line.quote.terms.price <= highest }
}
