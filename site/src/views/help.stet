import icons { Icon }
import widgets/dialog
import ../rules/verdict

pub view HelpButton() {
  var is_open = false

  <button class="ghost" aria-label="How it counts" on.click={@is_open = true}>
    <Icon name={icons.book_open}/><span class="wide-only">"How it counts"</span>
  </button>
  if @is_open {
    <dialog.Dialog aria-label="How it counts" class="help" on.close={@is_open = false}>
      <h2 tabindex="-1" autofocus>"How it counts"</h2>
      <p>
        "Six catalogs may say that a vase was in an old collection, while all repeating one dealer's letter. Put each source under the one that it relied on, and see what's left."
      </p>
      <dl>
        <dt>"Repeating adds no witness"</dt>
        <dd>
          "A source is a witness only to owners whom no source above it names. Years that a copy adds to a claim have no support, and two witnesses are independent only if they share no original."
        </dd>
        <dt>"A source can rely on several"</dt>
        <dd>
          "Nest it under one, and add the rest under “Also relied on” in its form. They're all above it, and which one it's nested under changes no count. Two originals stay independent though a later source cites both. An owner's tally is the most witnesses of which no two share an original."
        </dd>
        <dt>"No source descends from a later one"</dt>
        <dd>"A move, a link or a date that would make it so is refused."</dd>
        <dt>"Doubt removes only what passes through"</dt>
        <dd>
          "A doubted source stops being a witness, and its copies don't take its place. What they added about other owners still stands. A claim that was taken from several sources inherits doubt only if it's in doubt in them all."
        </dd>
        <dt>"Supported doesn't mean true"</dt>
        <dd>
          "A year is supported if it has at least one witness, and corroborated if two independent ones agree. {verdict.caveat}"
        </dd>
      </dl>
      <p class="muted">
        "Tab to a row of the timeline to read its years. In the outline, the arrow keys move, Enter opens a source, and Alt, Shift and Left or Right changes its nesting. Your work stays in this browser, so download a copy to keep or share it."
      </p>
      <footer><button class="primary" on.click={@is_open = false}>"Done"</button></footer>
    </dialog.Dialog>
  }
}
