// What a search is asked for.
import ./frontier { OfferCount }

pub type Effort = Int where 1 <= it <= 1000

// The search spends its time on the trades that will be offered.
pub data Aims { offers: OfferCount, drivers: Size, effort: Effort }
