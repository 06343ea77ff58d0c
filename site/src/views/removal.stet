// The question before a source that has copies is removed.
import widgets/dialog
import ../desk
import ../rules/question { RemovalQuestion }
import ../rules/source { Source }

// How things stood when it was asked. Another tab may add a copy, or remove the source or its whole
// object, before it's answered.
data Asking { dossier_id: Int, question: RemovalQuestion, is_afresh: Bool = false }

var asking: Asking? = none

// The card's Remove. A source with no copies goes at once, as if "Remove them" had been pressed.
pub fn ask_or_remove(source: Source) {
  question = RemovalQuestion.about(desk.outline, source)
  if question.copies.is_empty() { return remove_them(desk.shown_id, question) }
  @asking = Asking { dossier_id: desk.shown_id, question }
}

fn remove_them(dossier_id: Int, question: RemovalQuestion) {
  @asking = none
  desk.remove_them(dossier_id, question) catch outdated {
    @asking = Asking { dossier_id, question: outdated.now, is_afresh: true }
  }
}

fn remove_only_this_one(dossier_id: Int, source: Source) {
  @asking = none
  desk.remove_only_this_one(dossier_id, source.id)
}

fn about_them(elsewhere: [Source]) -> Text {
  all = "“Remove them” takes it and all that descend from it."
  if elsewhere.is_empty() { return all }

  titles = elsewhere.map(source => "“{source.title}”").join(" and ")
  where_they_are = if elsewhere.size == 1 {
    "is nested elsewhere, and all that's under it"
  } else {
    "are nested elsewhere, and all that's under them"
  }

  "{all} That includes {titles}, which {where_they_are}."
}

fn about_only_this_one(source: Source) -> Text {
  copies = if source.relied_on is none {
    "A copy that relied on nothing else becomes an original."
  } else {
    "Those that relied on it will rely on all that it relied on."
  }

  "“Remove only this one” takes it with its claims and its note, and keeps its copies. {copies} It's refused if a copy would then pass for a new or independent witness."
}

pub view RemovalDialog() {
  Asking { dossier_id, question, is_afresh } = @asking else return
  title =
    "Remove “{question.source.title}” and its {question.copies.size.with_noun("copy", "copies")}?"

  // A fresh question is a new dialog, so it begins at Cancel and a double click can't answer it.
  <dialog.AlertDialog
    key={question}
    aria-label={title}
    aria-describedby="removal-choices"
    class="removal"
    on.close={@asking = none}
  >
    <div class="words">
      <h2>{title}</h2>
      <div id="removal-choices" class="muted">
        if is_afresh {
          <p class="warning">
            "Nothing has been removed, since another tab has changed what would go."
          </p>
        }
        <p>{about_them(question.named)}</p>
        <p>{about_only_this_one(question.source)}</p>
      </div>
    </div>
    <footer>
      <button autofocus on.click={@asking = none}>"Cancel"</button>
      <button on.click={remove_only_this_one(dossier_id, question.source)}>
        "Remove only this one"
      </button>
      <button class="danger" on.click={remove_them(dossier_id, question)}>"Remove them"</button>
    </footer>
  </dialog.AlertDialog>
}
