// What the page concludes. It counts years, and has no words for the object itself.
import ./checking { SharedWitness }
import ./leads { Lead }
import ./timeline { Timeline }
import ./trails { Trail }

pub const caveat = "This weighs the paperwork only. It can't show that an object is authentic, or that it was lawfully traded."

pub fn headline(timeline: Timeline) -> Text {
  claimed = "Sources claim {timeline.claimed_years().with_noun("year", "years")} of ownership."
  match timeline.supported_years() {
    0 => "{claimed} None has independent support."
    1 => "{claimed} 1 has independent support."
    else => "{claimed} {timeline.supported_years().with_commas()} have independent support."
  }
}

// Why a source is worth checking.
pub fn stakes(lead: Lead) -> Text {
  var reasons = List<Text>()
  sole = lead.sole_years.size.with_noun("year", "years")
  if lead.sole_years.size > 0 {
    reasons.push(
      if lead.source.is_doubted {
        "Clearing it would restore {sole}."
      } else {
        "It alone supports {sole}."
      }
    )
  }

  if lead.disputed_years.size > 0 {
    reasons.push("Others dispute {lead.disputed_years.size.with_commas()} of its years.")
  }

  if lead.repeaters > 0 {
    reasons.push("Repeated by {lead.repeaters.with_noun("source", "sources")}.")
  }

  reasons.join(" ")
}

// The copies may each spell the owner another way, so this takes the name from the owner's trail.
pub fn shared_stakes(shared: SharedWitness, trails: [Trail]) -> Text {
  trail = trails.first_where(trail => trail.owner.key == shared.owner)
    else panic("every owner has a trail")
  years = shared.years.size.with_noun("year", "years")
  "Together they alone support {years} for {trail.owner.name}, as one witness."
}

pub fn tally(trail: Trail) -> Text {
  witnesses = trail.witnesses.with_noun("independent witness", "independent witnesses")
  "{trail.sources.with_noun("source", "sources")}, {witnesses}"
}
