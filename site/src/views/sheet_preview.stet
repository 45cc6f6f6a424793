// The wall that a sheet describes so far, and its contacts, which can be marked.
import extra/data_table
import ./marks { Finds }
import ./scenery { Backdrop, Scales }
import ./soil { Ground }
import ../drawing/frame
import ../drawing/strata { strata_of }
import ../rules/column { Column }
import ../rules/finds { Find }
import ../rules/legends { Legend }
import ../rules/measures { last_year }
import ../rules/records
import ../rules/survey { Survey }
import ../state/sheets { Sheet }
import ../wording/record { MeasuredRow }
import ../wording/names

type Choice = unmarked | firm | doubtful

pub view Preview(edit sheet: Sheet, finds: [Find]) {
  live drawn = @sheet.preview()

  <section class="preview" aria-label="The wall so far">
    if @drawn is some(entered) {
      <Drawing wall={entered.wall()} legend={entered.legend()} finds={finds}/>
      <Contacts entered={entered} sheet={edit @sheet}/>
    } else {
      <p class="empty">"The wall is drawn here, once the bedrock has its line."</p>
    }
  </section>
}

view Drawing(wall: List<Column>, legend: Legend, finds: [Find]) {
  live strata = strata_of(wall)
  live scale = frame.scale_for(wall)

  <svg viewBox="0 0 {frame.width} {frame.height}" role="img" aria-label="The wall so far">
    <Backdrop/>
    <Ground wall={wall} strata={@strata} legend={legend}/>
    <Scales scale={@scale}/>
    <Finds
      finds={finds.filter(find => find.at.x <= @scale.length)}
      year={last_year}
      scale={@scale}
    />
  </svg>
}

view Contacts(entered: Survey, edit sheet: Sheet) {
  live listed = entered.record().contacts
  live rows = record.measured_rows(@listed, entered.legend())
  live table = data_table.table(@rows, row => "{row.position}", [
    data_table.column("contact", "Contact"),
    data_table.column("length", "Length", numeric: true),
    data_table.column("standing", "Counts as"),
    data_table.column("mark", "Mark", has_data: false),
  ])

  fn choice_at(row: MeasuredRow) -> Choice {
    contact = @listed.get(row.position)?.contact else return :unmarked
    is_doubtful = records.mark_on(contact, entered.marks) else return :unmarked
    if is_doubtful { :doubtful } else { :firm }
  }

  fn mark(row: MeasuredRow, choice: Choice) {
    is_doubtful = if choice is :unmarked { none } else { some(choice is :doubtful) }
    @sheet.set_mark(@listed[row.position].contact, is_doubtful)
  }

  <div class="contacts">
    <data_table.Table table={@table} label="Contacts" empty="No layer has any soil yet.">
      view cell(row, field) {
        match field {
          "length" => if row.length is some(length) { "{names.length(length)}" }
          "mark" if row.length is none => {}
          "mark" => <select
            aria-label="Mark {row.contact}"
            value={choice_at(row)}
            on.change={mark(row, value)}
          >
            for choice in Choice.all { <option value={choice.name}>{choice.name}</option> }
          </select>
          else => "{@table.cell_text(row, field)}"
        }
      }
    </data_table.Table>
    if @table.page_count > 1 { <data_table.Footer table={@table}/> }
    <p class="muted">
      "A story needn’t have a doubtful contact. One that’s unmarked is doubtful if it’s under 0.3 m. "
      "One with no length is too steep for the wall’s columns to show, and is always doubtful."
    </p>
  </div>
}
