import site
import widgets/dialog
import widgets/shortcuts
import widgets/toasts
import widgets/tooltips
import ./desk
import ./rules/shelf { Dossier }
import ./views/card { SourceCard }
import ./views/chart
import ./views/editor { Editor }
import ./views/files { UnreadableWarning }
import ./views/findings { Findings }
import ./views/leave_guard { LeaveGuard }
import ./views/masthead { Masthead }
import ./views/objects
import ./views/removal { RemovalDialog }
import ./views/sources { NoSources, Sources }
import ./views/summary { Summary }
import ./views/trails { Trails }

const config = site.Config { base: "./" }

type Shortcut = undo | redo | close_card

const commands: List<shortcuts.Command<Shortcut>> = [
  shortcuts.Command { id: Shortcut.undo, label: "Undo", keys: "mod+z" },
  shortcuts.Command { id: Shortcut.redo, label: "Redo", keys: "mod+shift+z" },
  shortcuts.Command { id: Shortcut.close_card, label: "Close the source", keys: "escape" },
]

fn run(shortcut: Shortcut) {
  match shortcut {
    :undo => desk.undo()
    :redo => desk.redo()
    :close_card => desk.select(none)
  }
}

view Page() {
  var listener = shortcuts.Listener()

  <div
    class="page"
    on.keydown={if @listener.press(event, commands) is some(shortcut) { run(shortcut) }}
  >
    <Masthead/>
    <main>
      <UnreadableWarning/>
      if desk.dossier is some(dossier) {
        <Workspace key={dossier.id} dossier={dossier}/>
      } else {
        <objects.NoObjects/>
      }
    </main>
    <objects.ObjectDialog/>
    <Editor/>
    <RemovalDialog/>
    <LeaveGuard has_unsaved_work={desk.has_failed_to_save}/>
    <dialog.ConfirmDialog/>
    <toasts.ToastList/>
    <tooltips.Tooltips/>
  </div>
}

view Workspace(dossier: Dossier) {
  <Summary dossier={dossier} timeline={desk.timeline}/>
  <div class="workspace">
    <div class="sheet chart">
      if desk.timeline is some(timeline) and desk.scale is some(scale) {
        <chart.Overview timeline={timeline} scale={scale}/>
        <chart.Lanes timeline={timeline} scale={scale}/>
        <chart.Legend scale={scale}/>
      }
      if dossier.outline.entries.is_empty() { <NoSources/> } else { <Sources/> }
    </div>
    <aside class="margin" aria-label="Findings">
      if desk.selected is some(source) { <SourceCard source={source}/> }
      if desk.timeline is some(timeline) { <Findings timeline={timeline}/> }
    </aside>
    <Trails/>
  </div>
}
