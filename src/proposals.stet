// The proposals of a study, each of which is some measures that would be carried out together.
import ./quieting { Measure }

pub type Cost = Int where 0 <= it <= 1_000_000_000_000

// Proposals of one group are alternatives.
pub type Group = Text where not it.is_empty(), "can't be empty"

pub data Proposal { name: Text, measures: List<Measure>, cost: Cost? = none, group: Group? = none }
