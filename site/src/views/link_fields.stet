// The editor's fields for what a source relied on.
import text_search
import unicode
import widgets/combobox
import ../desk
import ../rules/changes
import ../rules/form { Form, Problem }
import ../rules/source { Source, SourceId }

const removed = "A source that has been removed"

fn label_of(source: Source) -> Text { "{source.title} ({source.date.year})" }

fn option_for(id: SourceId) -> combobox.Option {
  combobox.Option { value: "{id}", label: desk.outline.find(id).map(label_of) else removed }
}

fn id_of(option: combobox.Option) -> SourceId {
  option.value.to_int() else panic("an option's value is its source's id")
}

pub view LinkFields(edit form: Form, problem: Problem?, on.change) {
  live id = @form.id
  live candidates = changes.outside_branch(desk.outline, @id)
  live matches = @candidates.filter(
    source => @form.relied_on != source.id
      and text_search.contains(label_of(source), @form.unpicked)
  )

  <label class="nested">
    "Relied on"
    <select id="relied-on" value={edit @form.relied_on}>
      <option value="">"Nothing here: it's an original"</option>
      if @form.relied_on is some(parent) and desk.outline.find(parent) is none {
        <option value="{parent}">{removed}</option>
      }
      for source in @candidates { <option value="{source.id}">{label_of(source)}</option> }
    </select>
  </label>
  <div class="others">
    <label for="also-relied-on">"Also relied on"</label>
    <combobox.MultiSelect
      id="also-relied-on"
      aria-invalid={problem?.field == :also_relied_on}
      placeholder="Add a source"
      chosen={@form.also_relied_on().map(option_for)}
      options={@matches.map(source => option_for(source.id))}
      no_options="No other source fits."
      on.search={@form.unpicked = unicode.trim(value)}
      on.change={
        @form.set_also_relied_on(value.map(id_of))
        on.change()
      }
    />
  </div>
}
