// The operator's list of portals, in portals.json.
import format
import json { Json }
import system { Setting }
import ./advert { Terms }

// It names the portal's files too.
pub type Name = Text where is_name(it), "must be lower-case letters, digits and dashes"

fn is_name(text: Str) -> Bool {
  not text.is_empty() and text.bytes.all(c => c is 'a'..='z' | '0'..='9' | '-')
}

pub data Portal {
  name: Name,
  url: Setting,
  late_seconds: Size = 60,  // how long an unanswered call may still take effect
  terms: format.Flat<Terms>,
}

pub data Config { portals: List<Portal> }
  where Set.of(portals.map(portal => portal.name)).size == portals.size,
    "two portals have the same name"

pub Config is Json
