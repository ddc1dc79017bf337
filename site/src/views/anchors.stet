import ../rules/bowls { BowlId }

// The id of a bowl's card, which links to it go by.
pub fn anchor_of(bowl: BowlId) -> HtmlName { "bowl-{bowl.formula}-{bowl.load}" }
