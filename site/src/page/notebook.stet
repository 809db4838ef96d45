// The field notebook: a guide to what's in the pond, the seasons so far, and the keys.
import extra/data_table
import widgets/dialog
import widgets/shortcuts
import ../pond/journal { Entry }
import ../rules/body { leg_seconds, min_leg_mass, shrimp_to_hunt, starving_seconds }
import ./keys

pub view Notebook(entries: List<Entry>, on.close) {
  <dialog.Dialog class="notebook" aria-label="Field notebook" on.close={on.close()}>
    <h2 tabindex="-1" autofocus>"Field notebook"</h2>
    <Guide/>
    <h3>"Seasons"</h3>
    <Seasons entries={entries}/>
    <h3>"Keys"</h3>
    <shortcuts.Sheet commands={keys.commands}/>
    <footer><button class="primary" on.click={on.close()}>"Back to the pond"</button></footer>
  </dialog.Dialog>
}

view Guide() {
  <ul class="guide">
    <li>
      <b>"Grazers"</b>
      " are black, and their tails show their family. A swirl of relatives stirs up far more algae than a tadpole can alone."
    </li>
    <li>
      <b>"Hunters"</b>
      " are bronze. A tadpole may become one after {shrimp_to_hunt} shrimp. A heart shows that one has tasted a relative and let it go, which it won’t do after {starving_seconds} seconds without food."
    </li>
    <li>
      <b>"Legs"</b>
      " need a mass of {min_leg_mass}, take {leg_seconds} seconds, and can’t be undone. Each tadpole feels the water fall, and makes its own guess at how long is left."
    </li>
    <li>
      <b>"Toadlets"</b>
      " are next season’s parents. Big ones are likelier to last the year, and they pass on their daring and their taste for meat."
    </li>
  </ul>
}

view Seasons(entries: List<Entry>) {
  live columns = [
    number_column("season", "Season"),
    number_column("rainfall", "Rain, mm"),
    number_column("eggs", "Eggs"),
    number_column("hunters", "Hunters"),
    number_column("toadlets", "Toadlets"),
    number_column("typical_mass", "Typical mass", width: 128),
    number_column("daring", "Daring, %"),
    number_column("appetite", "Taste for meat, %", width: 150),
  ]
  live table = data_table.table(entries, entry => "{entry.season}", @columns, is_paged: false)

  <data_table.Table table={@table} label="Seasons" cards={false} class="seasons"/>
}

fn number_column(field: Str, label: Str, width: data_table.Width = 104) -> data_table.Column {
  data_table.column(field, label, width: width, numeric: true)
}
