// The choices about how to watch, none of which changes what the paint does.

// A steady view turns with the card, so the card looks still and the guard whirls around it.
pub data Viewing { is_steady: Bool = false }
