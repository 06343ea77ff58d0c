// What the page concludes. It counts years, and has no words for the object itself.
import ./timeline { Timeline }

pub const caveat = "This weighs the paperwork only. It can't show that an object is authentic, or that it was lawfully traded."

pub fn headline(timeline: Timeline) -> Text {
  claimed = "Sources claim {timeline.claimed_years().with_noun("year", "years")} of ownership."
  match timeline.supported_years() {
    0 => "{claimed} None has independent support."
    1 => "{claimed} 1 has independent support."
    else => "{claimed} {timeline.supported_years()} have independent support."
  }
}
