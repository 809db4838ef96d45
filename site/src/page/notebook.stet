// The field notebook: a guide to what's in the pond, the seasons so far, and the keys.
import colors { Color }
import extra/data_table
import widgets/dialog
import widgets/shortcuts
import ../pond/family { Family }
import ../pond/heredity { base_eggs, most_eggs }
import ../pond/journal { Entry, Outcome }
import ../pond/showers { shower_radius }
import ../pond/weather { fewest_months, most_months }
import ../rules/body { leg_seconds, min_leg_mass, shrimp_to_hunt, starving_seconds }
import ../rules/sleepers { damp_burn, dry_burn, least_mass }
import ./keys

pub view Notebook(entries: List<Entry>, last_year: List<Outcome>, on.close) {
  <dialog.Dialog class="notebook" aria-label="Field notebook" on.close={on.close()}>
    <h2 tabindex="-1" autofocus>"Field notebook"</h2>
    <Guide/>
    <h3>"Seasons"</h3>
    <Seasons entries={entries}/>
    if last_year.first() is some(first) {
      <h3>"The dry year after season {first.season}"</h3>
      <Families outcomes={last_year}/>
    }
    <h3>"Keys"</h3>
    <shortcuts.Sheet commands={keys.commands}/>
    <footer><button class="primary" on.click={on.close()}>"Back to the pond"</button></footer>
  </dialog.Dialog>
}

view Guide() {
  <ul class="guide">
    <li>
      <b>"Grazers"</b>
      " are black, and their tails show their family. A swirl of relatives stirs up far more algae than a tadpole can alone."
    </li>
    <li>
      <b>"Hunters"</b>
      " are bronze. A tadpole may become one after {shrimp_to_hunt} shrimp. A heart shows that one has tasted a relative and let it go, which it won’t do after {starving_seconds} seconds without food."
    </li>
    <li>
      <b>"Legs"</b>
      " need a mass of {min_leg_mass}, take {leg_seconds} seconds, and can’t be undone. Each tadpole feels the water fall, and makes its own guess at how long is left."
    </li>
    <li>
      <b>"The dry year"</b>
      " lasts {fewest_months} to {most_months} months. Toadlets sleep through it in their burrows, and burn {dry_burn} units a month. One that’s left with less than {least_mass} dies, and a cross marks the place."
    </li>
    <li>
      <b>"Damp burrows"</b>
      " have a blue ring. Half a second of your rain, within {shower_radius.to_fixed(0)} cells, damps one for that month, and its sleeper burns only {damp_burn} unit."
    </li>
    <li>
      <b>"Parents"</b>
      " are drawn from the survivors, by the mass that they have left, and pass on their daring and their taste for meat. A clutch has {base_eggs} eggs and one for each of the family’s survivors, up to {most_eggs}."
    </li>
  </ul>
}

view Seasons(entries: List<Entry>) {
  live columns = [
    number_column("season", "Season"),
    number_column("rainfall", "Rain, mm"),
    number_column("eggs", "Eggs"),
    number_column("hunters", "Hunters"),
    number_column("toadlets", "Toadlets"),
    number_column("typical_mass", "Typical mass", width: 128),
    number_column("daring", "Daring, %"),
    number_column("appetite", "Taste for meat, %", width: 150),
    number_column("months", "Dry months", width: 116),
    number_column("survivors", "Survivors"),
  ]
  live table = data_table.table(entries, entry => "{entry.season}", @columns, is_paged: false)

  <data_table.Table table={@table} label="Seasons" cards={false} class="seasons"/>
}

// The columns are narrow enough to fit a phone.
view Families(outcomes: List<Outcome>) {
  live columns = [
    data_table.column("family", "Family", sortable: false, width: 80),
    data_table.column("toadlets", "Toadlets", sortable: false, width: 72, numeric: true),
    data_table.column("survivors", "Survivors", sortable: false, width: 78, numeric: true),
    data_table.column("next_clutch", "Next clutch", sortable: false, width: 90, numeric: true),
  ]
  live table = data_table.table(outcomes, outcome => outcome.family.name, @columns, is_paged: false)

  <data_table.Table table={@table} label="Families" cards={false} class="families">
    view cell(outcome, field) {
      if field == "family" {
        <i class="swatch" style.background-color={color_of(outcome.family)}></i>
        {outcome.family.label}
      } else {
        "{@table.cell_text(outcome, field)}"
      }
    }
  </data_table.Table>
}

fn color_of(family: Family) -> Color {
  colors.rgb(u8.wrap(family.color >> 16), u8.wrap(family.color >> 8), u8.wrap(family.color))
}

fn number_column(field: Str, label: Str, width: data_table.Width = 104) -> data_table.Column {
  data_table.column(field, label, width: width, numeric: true)
}
