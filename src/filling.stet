// Fills a layer from its quotes. This is the rule that decides who gets what at closing.
import ../share/layers { Layer }
import ../share/quotes { Quote, Terms }
import ../share/rounds { Cap, is_above_cap }
import ../share/shares { Share }
import ../share/tower { FilledLayer, Line, total_signed }

pub fn fill(layer: Layer, quotes: [Quote], cap: Cap?) -> FilledLayer {
  spec lines = result.lines

  // Every quote is considered once, cheapest first, and the earlier of two at the same price.
  claim result.layer == layer and is_permutation(lines.map(line => line.quote), quotes)
  claim every i in 1..lines.size { not goes_before(lines[i].quote, lines[i - 1].quote) }

  // Each is trimmed to the room that's left, and gets nothing if that's below its minimum, or
  // if its price is above the cap.
  claim follows_rule(lines, cap)

  // The client never pays a price that the broker had ruled out.
  claim if cap is some(highest) {
    every line in lines { line.signed == 0 or line.quote.terms.price <= highest }
  }

  // So the result always meets the `where` of its type, and is never filled beyond 100%.
  claim never panics

  // The client is never left with a gap that an insurer had offered to take within the cap.
  claim every line in lines { not would_take(line, 100 - total_signed(lines), cap) }

  // No insurer is signed for a share that one ahead of it had offered to take.
  claim keeps_priority(lines, cap)

  ranked = quotes.sorted_by(quote => (quote.terms.price, quote.sent_at))
  var signed_lines = List<Line>(), room: Share = 100
  for at, quote in ranked {
    invariant signed_lines.map(line => line.quote) == ranked[..at]
    invariant room == 100 - total_signed(signed_lines) and follows_rule(signed_lines, cap)
    invariant every line in signed_lines { not would_take(line, room, cap) }
    invariant keeps_priority(signed_lines, cap)

    signed = share_for(quote.terms, room, cap)
    signed_lines.push(Line { quote, signed })
    room -= signed
  }

  FilledLayer { layer, lines: signed_lines }
}

fn share_for(terms: Terms, room: Share, cap: Cap?) -> Share {
  if is_above_cap(terms.price, cap) or room < terms.minimum { 0 } else { min(terms.share, room) }
}

// What has to be true of each layer that's saved, whatever code filled it.
pub spec fn is_filled_by_rule(lines: [Line], cap: Cap?) -> Bool {
  follows_rule(lines, cap)
    and every i in 1..lines.size { not goes_before(lines[i].quote, lines[i - 1].quote) }
}

spec fn goes_before(a: Quote, b: Quote) -> Bool {
  a.terms.price < b.terms.price or (a.terms.price == b.terms.price and a.sent_at < b.sent_at)
}

spec fn follows_rule(lines: [Line], cap: Cap?) -> Bool {
  every i, line in lines {
    trimmed = min(line.quote.terms.share, 100 - total_signed(lines[..i]))
    line.signed
      == if is_within(line, cap) and trimmed >= line.quote.terms.minimum { trimmed } else { 0 }
  }
}

spec fn keeps_priority(lines: [Line], cap: Cap?) -> Bool {
  every j, later in lines {
    every i in 0..j { not would_take(lines[i], later.signed, cap) }
  }
}

// Whether this line's insurer could have been given some of `extra`, on the terms that it quoted.
spec fn would_take(line: Line, extra: shares.Percent, cap: Cap?) -> Bool {
  extra > 0
    and is_within(line, cap)
    and line.signed < line.quote.terms.share
    and line.signed + extra >= line.quote.terms.minimum
}

spec fn is_within(line: Line, cap: Cap?) -> Bool {
  if cap is some(highest) { line.quote.terms.price <= highest }
}
