// Two spellings of one owner would pass for two claims, so they can be merged.
import icons { Icon }
import widgets/combobox
import widgets/dialog
import ../desk
import ../rules/source { Owner }
import ./leave_guard { LeaveGuard }

pub view RenameButton(owner: Owner) {
  var is_open = false

  <button
    class="ghost icon small"
    aria-label="Rename or merge {owner.name}"
    data-tip="Rename or merge"
    on.click={@is_open = true}
  >
    <Icon name={icons.pencil}/>
  </button>
  if @is_open {
    <RenameDialog owner={owner} on.close={@is_open = false}/>
  }
}

view RenameDialog(owner: Owner, on.close) {
  var name = owner.name

  live renamed = Owner.named(@name)
  live is_merge =
    @renamed?.key != owner.key and desk.claim_trails.any(trail => @renamed?.key == trail.owner.key)

  fn save() {
    to = @renamed else return
    on.close()
    desk.rename_owner(owner, to)
  }

  <LeaveGuard has_unsaved_work={@name != owner.name}/>
  <dialog.Dialog aria-label="Rename or merge an owner" on.close={on.close()}>
    <form on.submit={save()}>
      <h2>"Rename {owner.name}"</h2>
      <p class="muted">
        "The name changes in every source. If this is another owner under a different spelling, give that owner's name, and the two become one."
      </p>
      <combobox.Combobox
        aria-label="Name"
        autofocus
        text={@name}
        options={desk.owner_names_like(@name)}
        no_options=""
        on.input={@name = value}
        on.pick={@name = value}
      >
        view row(other) { {other} }
      </combobox.Combobox>
      <footer>
        <button type="button" class="ghost" on.click={on.close()}>"Cancel"</button>
        <button class="primary" disabled={@renamed is none}>
          if @is_merge { "Merge" } else { "Rename" }
        </button>
      </footer>
    </form>
  </dialog.Dialog>
}
