// The source that's selected: what it says, where it got that, and what can be done with it.
import icons { Icon }
import ../desk
import ../rules/source { Source }
import ../rules/tellings { Telling }
import ./editor
import ./link { SourceLinks }
import ./removal
import ./trails { Badges }

pub view SourceCard(source: Source) {
  live told = desk.told.filter(telling => telling.source == source.id)

  <section class="sheet source-card" aria-label="Selected source">
    <header>
      <div>
        <p class="kind">"{source.kind.label} · {source.date.in_words()}"</p>
        <h2>{source.title}</h2>
      </div>
      <button class="ghost icon small" aria-label="Close" on.click={desk.select(none)}>
        <Icon name={icons.x}/>
      </button>
    </header>
    <p class="descent">
      if source.relied_on is not none {
        "Relied on " <SourceLinks ids={desk.outline.relied_on_by(source.id)}/>
      } else {
        "An original: it relied on no other source here."
      }
    </p>
    if not source.note.is_empty() { <p class="note">{source.note}</p> }
    <ul>
      for at, telling in @told key at { <Claim telling={telling}/> }
      if @told.is_empty() { <li class="muted">"It names no owner."</li> }
    </ul>
    <footer>
      <button class="small" on.click={desk.set_doubt(source.id, not source.is_doubted)}>
        if source.is_doubted { "Stop doubting" } else { "Doubt it" }
      </button>
      <button class="small" on.click={editor.edit_source(source)}>"Edit"</button>
      <button class="small" on.click={editor.add_copy_of(source)}>"Add a copy"</button>
      <button
        class="ghost icon small end"
        aria-label="Remove"
        data-tip="Remove"
        on.click={removal.ask_or_remove(source)}
      >
        <Icon name={icons.trash_2}/>
      </button>
    </footer>
  </section>
}

view Claim(telling: Telling) {
  <li>
    <p><strong>{telling.tenure.owner.name}</strong> ", {telling.tenure.phrase()}"</p>
    if not telling.is_first() {
      <p class="descent">"Goes back to " <SourceLinks ids={telling.origins}/></p>
    }
    <p class="badges">
      if telling.is_first() { <span class="badge primary">"starts here "</span> }
      <Badges telling={telling}/>
    </p>
  </li>
}
