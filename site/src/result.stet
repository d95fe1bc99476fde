// A placement with the tower that its closed rounds have filled, which is what the broker's result
// is drawn from.
import ../../share/money { Currency, Money }
import ../../share/rounds { Round }
import ../../share/tower { Tower }
import ../../src/placements { Insurer }

pub data Result {
  id: Text,
  currency: Currency,
  rounds: List<Round>,
  all_insurers: List<Insurer>,  // of every round, signed or not
  filled: Tower,
}

pub fn Result.label_of(self, insurer_id: Str) -> Text {
  @all_insurers.first_where(insurer => insurer.id == insurer_id)?.label else ""
}

pub fn Result.signed_insurers(self) -> List<Insurer> {
  @all_insurers.filter(insurer => @filled.any(layer => layer.held_by(insurer.id) > 0))
}

// A round that's still open, or was canceled, has no part in the result.
pub fn Result.invited_count(self) -> Int {
  Set.of(@rounds.filter(round => round.stage is :closed(_)).flat_map(round => round.panel_ids)).size
}

pub fn Result.premium_of(self, insurer_id: Str) -> Money {
  lines = @filled.flat_map(layer => layer.lines)
  lines.filter(line => line.quote.insurer_id == insurer_id).sum(line => line.premium())
}

// The style sheet has this many tints.
const tint_count = 10

// An insurer has the same tint wherever they appear.
pub fn Result.tint_of(self, insurer_id: Str) -> Int {
  (@all_insurers.find_where(insurer => insurer.id == insurer_id) else 0) % tint_count
}

pub view InsurerName(result: Result, id: Text) {
  <span class="named"><i class="swatch tint-{result.tint_of(id)}"></i>{result.label_of(id)}</span>
}
