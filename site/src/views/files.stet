// Taking work out of the page, and bringing it back.
import browser
import icons { Icon }
import json
import uploads
import widgets/toasts
import ../desk
import ../rules/opening
import ../rules/report { report }
import ../rules/shelf { Dossier }
import ../unreadable

// A file is opened as a new object, so that it can't overwrite later work.
action open_file(file: File) {
  queue if running

  text = await Files.read_text(file) else ""
  dossier = json.try_decode<Dossier>(text)
    else return refuse(file, "isn't a file from this page, or its sources break the rules.")

  if opening.first_flaw(dossier, desk.today()) is some(flaw) {
    return refuse(file, "wasn't opened. {opening.explain(flaw)}")
  }

  desk.add_dossier(Dossier { ..dossier, id: desk.new_id() })
}

fn refuse(file: File, reason: Str) { toasts.show("“{Files.name(file)}” {reason}", kind: :error) }

fn download() {
  dossier = desk.dossier else return
  Files.download(File([json.pretty(json.encode(dossier))], "{dossier.title}.json"))
}

action copy_report() {
  skip if running

  text = report(desk.dossier else return, desk.timeline else return)
  if await Clipboard.write(text) {
    toasts.show("The report has been copied.", kind: :success)
  } else {
    toasts.show("This browser wouldn't copy the report.", kind: :error)
  }
}

pub view FileButtons() {
  <uploads.FileButton
    class="ghost icon"
    aria-label="Open a file"
    data-tip="Open a file"
    accept=".json,application/json"
    on.files={for file in value { open_file(file) }}
  >
    <Icon name={icons.folder_open}/>
  </uploads.FileButton>
  <button
    class="ghost icon"
    aria-label="Download this object"
    data-tip="Download this object"
    disabled={desk.dossier is none}
    on.click={download()}
  >
    <Icon name={icons.download}/>
  </button>
}

pub view ReportButton() {
  <button class="small" on.click={copy_report()}>
    <Icon name={icons.clipboard_list}/>"Copy as a report"
  </button>
}

pub view UnreadableWarning() {
  if not desk.is_unreadable and unreadable.waiting.is_empty() { return }

  <div class="alert warning unreadable" role="alert">
    <p>
      if desk.is_unreadable {
        "The work that was saved in this browser can't be read, so this is the example. If you downloaded your objects, open those files."
      } else {
        "Work that was saved in this browser earlier can't be read, and has been set aside."
      }
    </p>
    if not unreadable.waiting.is_empty() {
      <button class="small" on.click={unreadable.download()}>
        <Icon name={icons.download}/>"Download the unreadable work"
      </button>
    }
  </div>
}
