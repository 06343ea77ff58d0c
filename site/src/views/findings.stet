// What the researcher should look into next.
import ../desk
import ../rules/findings { Contradiction, Lead }
import ../rules/tellings { Telling }
import ../rules/timeline { Run, Timeline }
import ../rules/verdict
import ./files { ReportButton }
import ./link { SourceLink }

const leads_at_first = 3

pub view Findings(timeline: Timeline) {
  <div class="sheet findings">
    <Leads leads={desk.leads.filter(lead => lead.years_at_stake() > 0)}/>
    <Lookalikes leads={desk.leads.filter(lead => lead.lookalike is not none)}/>
    <Contradictions all={desk.contradictions}/>
    <Gaps gaps={timeline.gaps()}/>
    <section><ReportButton/></section>
  </div>
}

view Leads(leads: [Lead]) {
  var shows_all = false

  <section class="leads">
    <h2>"Most worth checking"</h2>
    if leads.is_empty() { <p class="muted">"No year depends on a single source."</p> }
    <ol>
      for lead in leads.first_items(if @shows_all { leads.size } else { leads_at_first })
          key lead.source.id {
        <li>
          <strong><SourceLink id={lead.source.id}/></strong>
          <p>{verdict.stakes(lead)}</p>
        </li>
      }
    </ol>
    if leads.size > leads_at_first {
      <button class="link more" on.click={@shows_all = not @shows_all}>
        if @shows_all { "Show fewer" } else { "Show {leads.size - leads_at_first} more" }
      </button>
    }
  </section>
}

view Lookalikes(leads: [Lead]) {
  if leads.is_empty() { return }

  <section class="lookalikes">
    <h2>"Possibly a copy"</h2>
    <ul>
      for lead in leads key lead.source.id {
        earlier = lead.lookalike else continue
        <li>
          <p>
            <SourceLink id={lead.source.id}/>
            " has the very dates of "
            <SourceLink id={earlier.id}/> "."
          </p>
          <button
            class="small"
            aria-label="Nest it there: {lead.source.title}"
            on.click={desk.nest(lead.source.id, earlier.id)}
          >
            "Nest it there"
          </button>
        </li>
      }
    </ul>
  </section>
}

view Contradictions(all: [Contradiction]) {
  <section class="contradictions">
    <h2>"Contradictions"</h2>
    if all.is_empty() {
      <p class="muted">"None among the sources that you don't doubt."</p>
    }
    <ul>
      for at, found in all key at {
        <li>
          <span class="swatch is-contested"></span>
          <div>
            <strong>"{found.years}"</strong>
            <Side telling={found.one}/>
            <Side telling={found.other}/>
          </div>
        </li>
      }
    </ul>
  </section>
}

view Side(telling: Telling) {
  <p>
    <span class="owner">{telling.tenure.owner.name}</span>
    if telling.is_first() { ", says " } else { ", as retold by " }
    <SourceLink id={telling.source}/>
  </p>
}

view Gaps(gaps: [Run]) {
  <section class="gaps">
    <h2>"Gaps"</h2>
    if gaps.is_empty() {
      <p class="muted">"None between the first claim and the latest source."</p>
    }
    <ul>
      for gap in gaps key gap.years.from {
        <li>
          <span class="swatch is-{gap.standing.name}"></span>
          <strong>"{gap.years} "</strong>
          <p>"{gap.standing.label} "</p>
          <small>"{gap.years.length()} yr"</small>
        </li>
      }
    </ul>
  </section>
}
