// The evening that's being played.
import ./rules/bond { Bond }
import ./rules/evening { Evening }

pub var tonight = Evening.awaited(Bond {})
