// Plain values for tests, which need no server. share/sample_towers.tests has layers and towers.
import time
import ../../share/layers { Layer }
import ../../share/money { Amount }
import ../../share/placement { Risk }
import ../../share/quotes { OfferedShare, Quote, Terms }
import ../../share/rounds { Cap, Lot, Round }
import ../../share/shares { Share }
import ../../share/tower { FilledLayer }
import ../filling { fill }
import ../saved_placement { Placement }

// A time on the day that a scene starts, which it does just after 09:00.
pub fn today_at(clock: Str) -> Moment {
  time.parse("2027-03-01T{clock}:00Z") else panic("that's a time of day")
}

pub fn risk_of(property: Str) -> Risk { Risk { property, description: "", currency: :usd } }

pub fn terms_of(price: Amount, share: OfferedShare, minimum: Share = 0) -> Terms {
  Terms { price, share, minimum }
}

pub fn quote(
  insurer_id: Str,
  price: Amount,
  share: OfferedShare,
  minimum: Share = 0,
  sent_after: Duration = 0s,
) -> Quote {
  Quote { insurer_id, terms: Terms { price, share, minimum }, sent_at: Moment.epoch() + sent_after }
}

pub fn first_fill(layer: Layer, quotes: [Quote], cap: Cap? = none) -> FilledLayer {
  fill(FilledLayer { layer, lines: [] }, 0, quotes, cap)
}

pub fn with_lots(placement: Placement, lots: List<Lot?>) -> Placement {
  Placement { ..placement, latest: Round { ..placement.latest, lots } }
}

pub fn with_panel(placement: Placement, panel_ids: List<Text>) -> Placement {
  Placement { ..placement, latest: Round { ..placement.latest, panel_ids } }
}
