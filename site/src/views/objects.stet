// Choosing, adding, renaming and deleting the objects that are being researched.
import icons { Icon }
import unicode
import widgets/dialog
import widgets/menus
import widgets/toasts
import ../desk
import ../rules/example
import ../rules/outline { Outline }
import ../rules/question { DeletionQuestion }
import ../rules/shelf { Dossier }
import ./leave_guard { LeaveGuard }

type Naming = new | existing(before: Dossier)

var naming: Naming? = none

fn add_example() { desk.add_dossier(example.dossier(desk.new_id())) }

action delete(dossier: Dossier) {
  skip if running

  var asked = DeletionQuestion.about(dossier), detail = ""
  loop {
    sources = asked.sources.size.with_noun("source", "sources")
    if not await dialog.confirm(
      "Delete “{asked.title}” and its {sources}?",
      detail: detail,
      accept: "Delete",
      is_destructive: true,
    ) {
      return
    }

    desk.delete_dossier(asked) catch outdated {
      asked = outdated.now
      detail = "Nothing has been deleted, since another tab has added a source."
      continue
    }

    return
  }
}

pub view ObjectMenu() {
  <menus.Menu class="ghost" aria-label="Objects">
    view label() {
      <Icon name={icons.amphora}/> <span class="wide-only">"Objects"</span> <Icon
        name={icons.chevron_down}
      />
    }
    for dossier in desk.dossiers {
      <menus.RadioItem checked={desk.dossier?.id == dossier.id} on.click={desk.open(dossier.id)}>
        {dossier.title}
      </menus.RadioItem>
    }
    <hr/>
    <menus.MenuItem on.click={@naming = :new}>"New object…"</menus.MenuItem>
    <menus.MenuItem on.click={add_example()}>"Add the example"</menus.MenuItem>
    if desk.dossier is some(dossier) {
      <hr/>
      <menus.MenuItem on.click={@naming = :existing(dossier)}>"Rename this object…"</menus.MenuItem>
      <menus.MenuItem on.click={delete(dossier)}>"Delete this object…"</menus.MenuItem>
    }
  </menus.Menu>
}

pub view NewObjectButton() {
  <button class="ghost wide-only" on.click={@naming = :new}>
    <Icon name={icons.plus}/>"New object"
  </button>
}

pub view NoObjects() {
  <div class="sheet blank">
    <h2>"There's no object on the desk"</h2>
    <p>"Name one, and find out how much of its ownership history has independent support."</p>
    <div class="row">
      <button class="primary" on.click={@naming = :new}>"Name an object"</button>
      <button on.click={add_example()}>"See the example"</button>
    </div>
  </div>
}

pub view ObjectDialog() {
  if @naming is some(which) { <NameForm which={which}/> }
}

// The title and the description that the form begins with.
fn Naming.fields(self) -> (Text, Text) {
  if self is :existing(before) { (before.title, before.description) } else { ("", "") }
}

view NameForm(which: Naming) {
  var title = which.fields().0
  var description = which.fields().1

  live heading = if which == :new { "New object" } else { "Rename the object" }

  fn save() {
    @naming = none
    (new_title, new_description) = (unicode.trim(@title), unicode.trim(@description))
    match which {
      :new => desk.add_dossier(Dossier {
        id: desk.new_id(),
        title: new_title,
        description: new_description,
        outline: Outline(),
      })
      :existing(before) => desk.rename_dossier(before, new_title, new_description) catch _ {
        toasts.show(desk.deleted_message, kind: :warning)
      }
    }
  }

  <LeaveGuard has_unsaved_work={(@title, @description) != which.fields()}/>
  <dialog.Dialog aria-label={@heading} on.close={@naming = none}>
    <form on.submit={save()}>
      <h2>{@heading}</h2>
      <label>
        "Object"
        <input
          autofocus
          autocomplete="off"
          placeholder="Marble head of a youth"
          value={edit @title}
        />
      </label>
      <label>"Lot or description" <input autocomplete="off" value={edit @description}/></label>
      <footer>
        <button type="button" class="ghost" on.click={@naming = none}>"Cancel"</button>
        <button class="primary" disabled={unicode.trim(@title).is_empty()}>"Save"</button>
      </footer>
    </form>
  </dialog.Dialog>
}
