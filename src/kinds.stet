// The kinds of molecule that a model declares. Elsewhere, a kind, a site or a state is a position
// in one of these lists.

pub data SiteKind { name: Text, states: List<Text> }
pub data Kind { name: Text, sites: List<SiteKind> }
