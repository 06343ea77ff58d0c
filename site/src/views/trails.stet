// Each claim, from where it first appears through the retellings that made it stronger.
import ../desk
import ../rules/tellings { Telling }
import ../rules/trails { Origin, Trail }
import ../rules/verdict
import ./link { SourceLink }
import ./rename_owner { RenameButton }

pub view Trails() {
  if desk.claim_trails.is_empty() { return }

  <section class="sheet trails">
    <h2>"Where each claim first appears, and how it grew"</h2>
    for trail in desk.claim_trails key trail.owner.key { <OwnerTrail trail={trail}/> }
  </section>
}

view OwnerTrail(trail: Trail) {
  <article class="trail">
    <header>
      <div class="name">
        <h3>{trail.owner.name}</h3>
        <RenameButton owner={trail.owner}/>
      </div>
      <p class="tally">{verdict.tally(trail)}</p>
    </header>
    <div class="origins">
      for origin in trail.origins key origin.source.id {
        <Steps origin={origin}/>
      }
    </div>
  </article>
}

view Steps(origin: Origin) {
  <ol>
    for at, telling in origin.first + origin.grown() key at {
      <Step telling={telling} is_earliest={origin.is_earliest}/>
    }
    if origin.plain_repeaters() > 0 {
      <li class="rest">
        "Repeated, no more confidently, by {origin.plain_repeaters().with_noun("other source", "other sources")}"
      </li>
    }
  </ol>
}

view Step(telling: Telling, is_earliest: Bool) {
  source = desk.outline.find(telling.source) else return

  <li class.first={telling.is_first()} class.doubted={telling.is_doubted}>
    <span class="where">
      <span class="year">"{source.date.year} "</span><SourceLink id={source.id}/>
    </span>
    <span class="what">
      <span class="phrase">"{telling.tenure.phrase()} "</span>
      if telling.is_first() {
        <span class="badge primary">
          if is_earliest { "first appears " } else { "told afresh " }
        </span>
      }
      <Badges telling={telling}/>
    </span>
  </li>
}

pub view Badges(telling: Telling) {
  for at, change in telling.growth key at { <span class="badge warning">"{change} "</span> }
  if telling.is_doubted { <span class="badge">"in doubt "</span> }
}
