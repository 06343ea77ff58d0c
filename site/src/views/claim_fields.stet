// The editor's fields for one ownership claim.
import icons { Icon }
import widgets/combobox
import ../desk
import ../rules/form { Field, Form, Problem, Row }
import ../rules/source { Owner, Wording }

pub fn field_id(field: Field) -> HtmlName {
  match field {
    :title => "title"
    :date => "date"
    :relied_on => "relied-on"
    :also_relied_on => "also-relied-on"
    :owner(row) => "owner-{row}"
    :from(row) => "from-{row}"
    :to(row) => "to-{row}"
  }
}

pub view ClaimFields(edit row: Row, number: Int, form: Form, problem: Problem?, on.remove) {
  <div class="claim">
    <div class="owner field">
      <span>"Owner"</span>
      <combobox.Combobox
        id={field_id(:owner(@row.id))}
        aria-label="Owner {number}"
        aria-invalid={problem?.field == :owner(@row.id)}
        text={@row.owner}
        options={desk.owner_names_like(@row.owner)}
        no_options=""
        on.input={@row.owner = value}
        on.pick={@row.owner = value}
      >
        view row(name) { {name} }
      </combobox.Combobox>
    </div>
    <label class="field">
      <span>"From"</span>
      <input
        id={field_id(:from(@row.id))}
        aria-label="From {number}"
        aria-invalid={problem?.field == :from(@row.id)}
        inputmode="numeric"
        autocomplete="off"
        value={edit @row.from}
      />
    </label>
    <label class="field">
      <span>"To"</span>
      <input
        id={field_id(:to(@row.id))}
        aria-label="To {number}"
        aria-invalid={problem?.field == :to(@row.id)}
        inputmode="numeric"
        autocomplete="off"
        value={edit @row.to}
      />
    </label>
    <label class="field circa">
      <span>"Circa"</span>
      <input type="checkbox" aria-label="Circa {number}" checked={edit @row.is_approximate}/>
    </label>
    <label class="field">
      <span>"Wording"</span>
      <select aria-label="Wording {number}" value={edit @row.wording}>
        for wording in Wording.all { <option value={wording.name}>{wording.label}</option> }
      </select>
    </label>
    <button
      type="button"
      class="ghost icon remove"
      aria-label="Remove claim {number}"
      on.click={on.remove()}
    >
      <Icon name={icons.x}/>
    </button>
    // A name that's spelled another way would pass for a new claim, so say which this is.
    <small class="lineage">
      if Owner.named(@row.owner) is some(owner) {
        firsts = form.first_told(desk.outline, owner).map(first => "“{first.title}”")
        if firsts.is_empty() {
          "This claim starts here."
        } else {
          "Repeats a claim from {firsts.join(" and ")}, and adds no witness."
        }
      }
    </small>
  </div>
  <ProblemNote problem={problem} fields={[:owner(@row.id), :from(@row.id), :to(@row.id)]}/>
}

// The problem, if it's about one of these fields.
pub view ProblemNote(problem: Problem?, fields: List<Field>) {
  if problem is some(found) and fields.has(found.field) {
    <p class="problem" role="alert">{found.message}</p>
  }
}
