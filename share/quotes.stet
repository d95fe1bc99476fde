// What an insurer offers for one layer.
import json { Json }
import ./money { Amount }
import ./shares { Percent, Share }

pub type OfferedShare = Percent where 0 < it <= 100, "Enter a share from 0.01 to 100%."

// `price` is the premium for the whole layer, so that quotes for different shares can be compared.
// `minimum` is the smallest share that the insurer would accept.
pub data Terms { price: Amount, share: OfferedShare, minimum: Share }
  where minimum <= share, "The smallest share can't be more than the share that you'd take."

pub data Quote { insurer_id: Text, terms: Terms, sent_at: Moment }

// The broker is sent all of it, once it's in a filled tower.
pub Quote is Json
