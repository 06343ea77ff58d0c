// The ownership timeline: one strip for the object, and a lane for each owner.
import ../rules/dates { Span }
import ../rules/scale { Scale }
import ../rules/timeline { Run, Standing, Timeline }

// Museums and auction houses ask above all where an antiquity was by this year.
const unesco_year = 1970

// A bar's own tooltip needs a pointer, so a row's name takes the focus and lists all its bars.
fn in_words(runs: [Run]) -> Text { runs.map(run => run.in_words()).join("\n") }

// The axis and the object's own strip, which stay in sight while the sources scroll past.
pub view Overview(timeline: Timeline, scale: Scale) {
  <div class="overview">
    <div class="chart-row axis" aria-hidden="true">
      <span></span>
      <div class="track">
        for year in scale.ticks() {
          <span class="tick" style.left="{scale.offset(year)}%">"{year}"</span>
        }
      </div>
    </div>
    <div class="chart-row whole">
      <strong tabindex="0" data-tip={in_words(timeline.overall)}>
        "What stands behind each year"
      </strong>
      <Track scale={scale}><Runs runs={timeline.overall} scale={scale}/></Track>
    </div>
  </div>
}

pub view Lanes(timeline: Timeline, scale: Scale) {
  <ul class="lanes" aria-label="Owners">
    for lane in timeline.lanes key lane.owner.key {
      <li class="chart-row lane">
        <span class="owner" tabindex="0" data-tip={in_words(lane.runs)}>{lane.owner.name}</span>
        <Track scale={scale}><Runs runs={lane.runs} scale={scale}/></Track>
      </li>
    }
  </ul>
}

pub view Legend(scale: Scale) {
  <ul class="legend" aria-label="Key">
    for standing in Standing.all {
      <li><span class="swatch is-{standing.name}"></span>{standing.label}</li>
    }
    if shows_unesco_year(scale) {
      <li><span class="swatch unesco"></span>"UNESCO, {unesco_year}"</li>
    }
  </ul>
}

fn shows_unesco_year(scale: Scale) -> Bool { scale.from < unesco_year < scale.until }

// The part of a row that the years run along. Every row's is as wide, so they line up.
pub view Track(scale: Scale, children: view()) {
  <div class="track">
    for year in scale.ticks() {
      <span class="gridline" style.left="{scale.offset(year)}%"></span>
    }
    if shows_unesco_year(scale) {
      <span class="gridline unesco" style.left="{scale.offset(unesco_year)}%"></span>
    }
    children()
  </div>
}

view Runs(runs: [Run], scale: Scale) {
  for run in runs key (run.years.from, run.standing) {
    <Bar
      years={run.years}
      scale={scale}
      label={run.in_words()}
      class="bar run is-{run.standing.name}"
    />
  }
}

pub view Bar(years: Span, scale: Scale, label: Str, children: view(), ...span) {
  <span
    data-tip={label}
    style.left="{scale.offset(years.from)}%"
    style.width="{scale.width(years)}%"
    ...
  >
    <span class="sr-only">{label}</span>
    children()
  </span>
}
