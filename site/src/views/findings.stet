// What the researcher should look into next.
import ../desk
import ../rules/checking { Priority }
import ../rules/contradictions { Contradiction, Side }
import ../rules/leads { Lead }
import ../rules/source { SourceId }
import ../rules/timeline { Run, Timeline }
import ../rules/verdict
import ./files { ReportButton }
import ./link { SourceLink }

// A long list begins with this many, so that it doesn't bury the lists below it.
const few = 3

fn shown<T>(items: [T], shows_all: Bool) -> [T] {
  items.first_items(if shows_all { items.size } else { few })
}

view More(total: Int, edit shows_all: Bool) {
  if total <= few { return }

  <button class="link more" on.click={@shows_all = not @shows_all}>
    if @shows_all { "Show fewer" } else { "Show {total - few} more" }
  </button>
}

pub view Findings(timeline: Timeline) {
  <div class="sheet findings">
    <Priorities all={desk.priorities}/>
    <Lookalikes leads={desk.ranked_leads.filter(lead => lead.lookalike is not none)}/>
    <Contradictions all={desk.listed_contradictions}/>
    <Gaps gaps={timeline.gaps()}/>
    <section><ReportButton/></section>
  </div>
}

// No two shared witnesses have a year in common.
fn key_of(priority: Priority) -> (SourceId?, Int?) {
  match priority {
    :alone(lead) => (lead.source.id, none)
    :together(shared) => (none, shared.years.first())
  }
}

view Priorities(all: [Priority]) {
  var shows_all = false

  <section class="leads">
    <h2>"Most worth checking"</h2>
    if all.is_empty() { <p class="muted">"No year depends on a single source."</p> }
    <ol>
      for priority in shown(all, @shows_all) key key_of(priority) {
        <li>
          match priority {
            :alone(lead) => {
              <strong><SourceLink id={lead.source.id}/></strong>
              <p>{verdict.stakes(lead)}</p>
            }
            :together(shared) => {
              for at, id in shared.copies key id {
                if at > 0 { " and " }
                <strong><SourceLink id={id}/></strong>
              }
              <p>{verdict.shared_stakes(shared, desk.claim_trails)}</p>
            }
          }
        </li>
      }
    </ol>
    <More total={all.size} shows_all={edit @shows_all}/>
  </section>
}

view Lookalikes(leads: [Lead]) {
  var shows_all = false

  if leads.is_empty() { return }

  <section class="lookalikes">
    <h2>"Possibly a copy"</h2>
    <ul>
      for lead in shown(leads, @shows_all) key lead.source.id {
        earlier = lead.lookalike else continue
        <li>
          <p>
            <SourceLink id={lead.source.id}/>
            " has the very dates of "
            <SourceLink id={earlier.id}/>
          </p>
          // A copy that left its own line would pass for a witness to what it took from there.
          if lead.source.relied_on is none {
            <button
              class="small"
              aria-label="Nest it there: {lead.source.title}"
              on.click={desk.nest(lead.source.id, earlier.id)}
            >
              "Nest it there"
            </button>
          } else {
            <button
              class="small"
              aria-label="It relied on that too: {lead.source.title}"
              on.click={desk.link(lead.source.id, earlier.id)}
            >
              "It relied on that too"
            </button>
          }
        </li>
      }
    </ul>
    <More total={leads.size} shows_all={edit @shows_all}/>
  </section>
}

view Contradictions(all: [Contradiction]) {
  var shows_all = false

  <section class="contradictions">
    <h2>"Contradictions"</h2>
    if all.is_empty() {
      <p class="muted">"None among the sources that you don't doubt."</p>
    }
    <ul>
      for at, found in shown(all, @shows_all) key at {
        <li>
          <span class="swatch is-disputed"></span>
          <div>
            <strong>"{found.years}"</strong>
            <Account side={found.one}/>
            <Account side={found.other}/>
          </div>
        </li>
      }
    </ul>
    <More total={all.size} shows_all={edit @shows_all}/>
  </section>
}

view Account(side: Side) {
  var shows_all = false

  <p><span class="owner">{side.owner.name}</span> ", according to"</p>
  for telling in shown(side.tellings, @shows_all) key telling.source {
    <p>
      <SourceLink id={telling.source}/> if not telling.is_first() { " (in the retelling)" }
    </p>
  }
  <More total={side.tellings.size} shows_all={edit @shows_all}/>
}

view Gaps(gaps: [Run]) {
  <section class="gaps">
    <h2>"Gaps"</h2>
    if gaps.is_empty() {
      <p class="muted">"None between the first claim and the latest source."</p>
    }
    <ul>
      for gap in gaps key gap.years.from {
        <li>
          <span class="swatch is-{gap.standing.name}"></span>
          <strong>"{gap.years} "</strong>
          <p>"{gap.standing.label} "</p>
          <small>"{gap.years.length().with_commas()} yr"</small>
        </li>
      }
    </ul>
  </section>
}
