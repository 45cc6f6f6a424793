// All that the excavators recorded, and how the open story fares against each item.
import icons { Icon }
import extra/data_table { column }
import ../state/evidence
import ../wording/record

pub view RecordTables() {
  <div class="record">
    <FindTable/>
    <ContactTable/>
  </div>
}

view FindTable() {
  live rows = record.find_rows(evidence.record, evidence.finished)
  live table = data_table.table(
    @rows,
    row => "{row.position}",
    [
      column("name", "Find"), column("layer", "Found in"), column("made", "Made from"),
      column("verdict", "In this story"),
    ],
    default_sort: "-made",
  )

  <section id="finds" aria-label="Dated finds">
    <header>
      <hgroup>
        <h2>"Dated finds"</h2>
        <p>"A layer can’t have been sealed before something inside it was made."</p>
      </hgroup>
    </header>
    <data_table.Table table={@table} label="Dated finds">
      view cell(row, field) {
        match field {
          "made" => "{row.made}"
          "verdict" => <Outcome agrees={row.agrees} text={row.verdict}/>
          else => "{@table.cell_text(row, field)}"
        }
      }
    </data_table.Table>
    if @table.page_count > 1 { <data_table.Footer table={@table}/> }
  </section>
}

view ContactTable() {
  live rows = record.contact_rows(evidence.record, evidence.finished)
  live table = data_table.table(@rows, row => "{row.upper} {row.lying} {row.lower}", [
    column("upper", "Layer above"), column("lying", "Contact"), column("lower", "Layer below"),
    column("verdict", "In this story"),
  ])

  <section id="contacts" aria-label="Recorded contacts">
    <header>
      <hgroup>
        <h2>"Recorded contacts"</h2>
        <p>"The story has {@rows.count(row => row.agrees)} of these {@rows.size}."</p>
      </hgroup>
    </header>
    <data_table.Table table={@table} label="Recorded contacts" cards={false}>
      view cell(row, field) {
        if field == "verdict" {
          <Outcome agrees={row.agrees} text={row.verdict}/>
        } else {
          "{@table.cell_text(row, field)}"
        }
      }
    </data_table.Table>
  </section>
}

view Outcome(agrees: Bool, text: Str) {
  <span class="outcome" class.against={not agrees}>
    if agrees {
      <Icon name={icons.check}/>
    } else {
      <Icon name={icons.x}/><span class="sr-only">"Contradicted: "</span>
    }
    {text}
  </span>
}
