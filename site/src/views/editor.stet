// The dialog in which a source is entered or changed.
import icons { Icon }
import widgets/dialog
import ../desk
import ../rules/changes
import ../rules/form { Field, Form, Problem }
import ../rules/outline { Refusal }
import ../rules/revision { Overtaken, Revision }
import ../rules/source { Kind, Source }
import ./claim_fields { ClaimFields, ProblemNote, field_id }
import ./leave_guard { LeaveGuard }
import ./link_fields { LinkFields }

// What the open dialog began with. It belongs to one dossier, which another tab might delete.
// `before` is the source that's being edited, or none for a new one.
data Session { dossier_id: Int, start: Form, before: Source? }

var session: Session? = none

fn begin(start: Form, take before: Source?) {
  @session = Session { dossier_id: desk.shown_id, start, before }
}

pub fn add_source() { begin(Form { id: desk.new_id() }, none) }

pub fn add_copy_of(source: Source) {
  var start = Form { id: desk.new_id(), relied_on: source.id }
  start.copy_claims([source])
  begin(start, none)
}

pub fn edit_source(source: Source) { begin(Form.of(source), source) }

fn problem_of(refusal: Refusal) -> Problem {
  field: Field = if refusal is :from_the_future(_, _) { :date } else { :relied_on }
  Problem { field, message: changes.explain(refusal) }
}

fn warning_of(overtaken: Overtaken) -> Text {
  if overtaken.now is none {
    "This source was removed in another tab. Save again to put it back."
  } else {
    "Another tab has changed the same part of this source. Save again to replace that change."
  }
}

pub view Editor() {
  if @session is some(open) { <SourceDialog key={open.start.id} open={open}/> }
}

view SourceDialog(open: Session) {
  var typed = open.start
  var problem: Problem? = none
  var seen = open.before

  live heading = if open.before is none { "Add a source" } else { "Edit the source" }
  live relied_on = @typed.sources_relied_on(desk.outline)

  fn show(found: Problem) {
    @problem = found
    Window.focus(field_id(found.field))
  }

  fn put(source: Source) {
    before = open.before else return desk.add_source(open.dossier_id, source)
    desk.revise_source(open.dossier_id, Revision { before, after: source }, @seen)
  }

  fn save() {
    source = @typed.read(desk.today()) catch found { return show(found) }
    put(source) catch failure {
      match failure {
        Refusal(refusal) => show(problem_of(refusal))
        desk.ObjectDeleted(_) => show(Problem { field: :title, message: desk.deleted_message })
        Overtaken(overtaken) => {
          @seen = overtaken.now
          show(Problem { field: :title, message: warning_of(overtaken) })
        }
      }

      return
    }

    @session = none
  }

  action cancel() {
    skip if running

    if @typed == open.start
        or await dialog.confirm(
          "Discard what you've typed?",
          accept: "Discard",
          decline: "Keep editing",
          is_destructive: true,
        ) {
      @session = none
    }
  }

  <LeaveGuard has_unsaved_work={@typed != open.start}/>
  <dialog.AlertDialog aria-label={@heading} class="editor" on.close={cancel()}>
    <form on.submit={save()} on.input={@problem = none}>
      <h2>{@heading}</h2>
      <div class="fields">
        <label class="span-2">
          "Title"
          <input
            id="title"
            autofocus
            autocomplete="off"
            value={edit @typed.title}
            aria-invalid={@problem?.field == :title}
          />
        </label>
        <label>
          "Kind"
          <select value={edit @typed.kind}>
            for kind in Kind.all { <option value={kind.name}>{kind.label}</option> }
          </select>
        </label>
        <label>
          "Date"
          <input
            id="date"
            autocomplete="off"
            placeholder="1974 or 1974-03-12"
            value={edit @typed.date}
            aria-invalid={@problem?.field == :date}
          />
        </label>
        <LinkFields form={edit @typed} problem={@problem} on.change={@problem = none}/>
      </div>
      <ProblemNote problem={@problem} fields={[:title, :date, :relied_on, :also_relied_on]}/>
      <fieldset>
        <legend>"Who it says owned the object"</legend>
        for at, row in @typed.rows {
          // allow(old-index): ClaimFields never waits, and a row only moves when one is removed by hand.
          <ClaimFields
            row={edit @typed.rows[at]}
            number={at + 1}
            form={@typed}
            problem={@problem}
            on.remove={@typed.rows.retain(other => other.id != row.id)}
          />
        }
        <div class="row">
          <button
            type="button"
            class="small"
            on.click={
              Window.focus(field_id(:owner(@typed.next_row)))
              @typed.add_row()
            }
          >
            <Icon name={icons.plus}/>"Add a claim"
          </button>
          if not @typed.claims_to_copy(@relied_on).is_empty() {
            <button type="button" class="small ghost" on.click={@typed.copy_claims(@relied_on)}>
              <Icon name={icons.copy_plus}/>"Copy the claims that it relied on"
            </button>
          }
        </div>
      </fieldset>
      <label>"Quotation or note" <textarea rows="2" value={edit @typed.note}></textarea></label>
      <footer>
        <button type="button" class="ghost" on.click={cancel()}>"Cancel"</button>
        <button class="primary">"Save"</button>
      </footer>
    </form>
  </dialog.AlertDialog>
}
