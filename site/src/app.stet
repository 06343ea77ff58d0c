import site
import widgets/toasts
import widgets/tooltips
import ./desk
import ./views/chart
import ./views/findings { Findings }
import ./views/sources { Sources }
import ./views/summary { Summary }
import ./views/trails { Trails }

const config = site.Config { base: "./" }

view Page() {
  <div class="page">
    <header class="masthead"><span class="name">"Who Is Repeating Whom"</span></header>
    <main>
      if desk.dossier is some(dossier) {
        <Summary dossier={dossier} timeline={desk.timeline}/>
        <div class="workspace">
          <div class="sheet chart">
            if desk.timeline is some(timeline) and desk.scale is some(scale) {
              <chart.Overview timeline={timeline} scale={scale}/>
              <chart.Lanes timeline={timeline} scale={scale}/>
              <chart.Legend scale={scale}/>
            }
            <Sources key={dossier.id}/>
          </div>
          <aside class="margin" aria-label="Findings">
            if desk.timeline is some(timeline) { <Findings timeline={timeline}/> }
          </aside>
          <Trails/>
        </div>
      }
    </main>
    <toasts.ToastList/>
    <tooltips.Tooltips/>
  </div>
}
