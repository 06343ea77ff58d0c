// The object's name, and what its history comes down to.
import ../rules/scale { Scale }
import ../rules/shelf { Dossier }
import ../rules/timeline { Timeline }
import ../rules/verdict

pub view Summary(dossier: Dossier, timeline: Timeline?) {
  <section class="summary" aria-label="Summary">
    <Vase timeline={timeline}/>
    <div class="words">
      <h1>{dossier.title} " " <small>{dossier.description}</small></h1>
      <p class="headline" role="status">
        if timeline is some(found) {
          {verdict.headline(found)}
        } else {
          "No ownership has been claimed yet."
        }
      </p>
      <p class="caveat">{verdict.caveat}</p>
    </div>
    if timeline is some(found) {
      <dl class="figures">
        <Figure label="Claimed" years={found.claimed_years()}/>
        <Figure label="Supported" years={found.supported_years()} class="main"/>
        <Figure label="of which corroborated" years={found.years_of(:corroborated)}/>
        <Figure label="of which disputed" years={found.years_of(:disputed)}/>
      </dl>
    }
  </section>
}

view Figure(label: Str, years: Int, ...div) {
  <div ...>
    <dt>{label}</dt>
    <dd>
      {years.with_commas()}
      <small>
        if years == 1 { " year" } else { " years" }
      </small>
    </dd>
  </div>
}

const body = "M30 2H70V7C63 9 61 12 61 18V27C76 29 87 37 87 52C87 76 68 96 58 108C58 112 63 114 68 116V120H32V116C37 114 42 112 42 108C32 96 13 76 13 52C13 37 24 29 39 27V18C39 12 37 9 30 7Z"
const handles = "M15 56C2 54 1 42 6 39M85 56C98 54 99 42 94 39"
const foot_y = 120.0
const height_per_percent = 1.18

// The timeline again, from the foot to the lip. As on a restored pot, what's missing is plaster.
view Vase(timeline: Timeline?) {
  <svg class="vase" viewBox="0 0 100 122" aria-hidden="true">
    <clipPath id="vase-body"><path d={body}/></clipPath>
    <path class="handles" d={handles}/>
    <path class="plaster" d={body}/>
    if timeline is some(found) {
      scale = Scale.around(found.years)
      <g clip-path="url(#vase-body)">
        for run in found.overall key run.years.from {
          <rect
            class="band-{run.standing.name}"
            x="0"
            width="100"
            y={foot_y - scale.offset(run.years.to + 1) * height_per_percent}
            height={scale.width(run.years) * height_per_percent}
          />
        }
      </g>
    }
    <path class="edge" d={body}/>
  </svg>
}
