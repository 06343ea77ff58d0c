// The question before a source that has copies is removed.
import widgets/dialog
import ../desk
import ../rules/changes
import ../rules/source { Source }

// How things stood when it was asked. Another tab may remove the source, or its whole object,
// before it's answered.
data Question { dossier_id: Int, source: Source, copies: Int, elsewhere: List<Source> }

var question: Question? = none

pub fn remove(source: Source) {
  copies = changes.branch(desk.outline, source.id).size - 1
  if copies == 0 { return desk.remove_branch(desk.shown_id, source.id) }

  elsewhere = changes.nested_elsewhere(desk.outline, source.id)
  @question = Question { dossier_id: desk.shown_id, source, copies, elsewhere }
}

fn about_all(elsewhere: [Source]) -> Text {
  all = "“Remove them” takes it and all that descend from it."
  if elsewhere.is_empty() { return all }

  titles = elsewhere.map(source => "“{source.title}”").join(" and ")
  where_they_are = if elsewhere.size == 1 {
    "is nested elsewhere, and all that's under it"
  } else {
    "are nested elsewhere, and all that's under them"
  }

  "{all} That includes {titles}, which {where_they_are}."
}

fn about_only_this(source: Source) -> Text {
  copies = if source.relied_on is none {
    "A copy that relied on nothing else becomes an original."
  } else {
    "Those that relied on it will rely on all that it relied on."
  }

  "“Remove only this one” takes it with its claims and its note, and keeps its copies. {copies} It's refused if a copy would then pass for a new or independent witness."
}

pub view RemovalQuestion() {
  asked = @question else return
  title = "Remove “{asked.source.title}” and its {asked.copies.with_noun("copy", "copies")}?"

  <dialog.AlertDialog
    aria-label={title}
    aria-describedby="removal-choices"
    class="removal"
    on.close={@question = none}
  >
    <div class="words">
      <h2>{title}</h2>
      <div id="removal-choices" class="muted">
        <p>{about_all(asked.elsewhere)}</p>
        <p>{about_only_this(asked.source)}</p>
      </div>
    </div>
    <footer>
      <button autofocus on.click={@question = none}>"Cancel"</button>
      <button
        on.click={
          @question = none
          desk.remove_source(asked.dossier_id, asked.source.id)
        }
      >
        "Remove only this one"
      </button>
      <button
        class="danger"
        on.click={
          @question = none
          desk.remove_branch(asked.dossier_id, asked.source.id)
        }
      >
        "Remove them"
      </button>
    </footer>
  </dialog.AlertDialog>
}
