// All that the excavators recorded, and how the open story fares against each item.
import icons { Icon }
import extra/data_table { column }
import ./find_dialog { FindDialog }
import ./paste_dialog { PasteDialog }
import ../state/desk
import ../state/evidence
import ../trenches/trenches { TrenchId }
import ../wording/names
import ../wording/record

pub view RecordTables() {
  <div class="record">
    <FindTable/>
    <ContactTable/>
  </div>
}

view FindTable() {
  // The trench that finds are being recorded in. Another tab may delete it meanwhile.
  var adding_to: TrenchId? = none
  var pasting_into: TrenchId? = none

  live rows = record.find_rows(evidence.record, evidence.finished, desk.legend)
  live table = data_table.table(
    @rows,
    row => "{row.position}",
    [
      column("name", "Find"), column("layer", "Found in"), column("made", "Made from"),
      column("verdict", "In this story"),
    ],
    default_sort: "-made",
  )

  <section id="finds" aria-label="Dated finds">
    <header>
      <hgroup>
        <h2>"Dated finds"</h2>
        <p>"A layer can’t have been sealed before something inside it was made."</p>
      </hgroup>
      <div class="adding">
        <button on.click={@adding_to = desk.trench_id}>
          <Icon name={icons.plus}/>"Record a find"
        </button>
        <button on.click={@pasting_into = desk.trench_id}>
          <Icon name={icons.clipboard_paste}/>"Paste finds"
        </button>
      </div>
    </header>
    <data_table.Table
      table={@table}
      label="Dated finds"
      empty="No finds have been recorded here yet."
    >
      view cell(row, field) {
        match field {
          "name" => <FindName position={row.position}/>
          "made" => "{row.made}"
          "verdict" => <Outcome agrees={row.agrees} text={row.verdict}/>
          else => "{@table.cell_text(row, field)}"
        }
      }
    </data_table.Table>
    if @table.page_count > 1 { <data_table.Footer table={@table}/> }
    if @adding_to == desk.trench_id { <FindDialog on.close={@adding_to = none}/> }
    if @pasting_into == desk.trench_id { <PasteDialog on.close={@pasting_into = none}/> }
  </section>
}

// Only the visitor's own finds can be removed.
view FindName(position: Size) {
  find = evidence.record.finds.get(position) else return

  <span class="find-name">
    {find.name}
    if desk.own_finds.has(find) {
      <button
        class="icon ghost small"
        aria-label="Remove {find.name}"
        data-tip="Remove"
        on.click={desk.remove_find(find)}
      >
        <Icon name={icons.trash_2}/>
      </button>
    }
  </span>
}

view ContactTable() {
  live rows = record.contact_rows(evidence.record, evidence.finished, desk.legend)
  live table = data_table.table(@rows, row => "{row.position}", [
    column("upper", "Layer above"),
    column("lying", "Contact"),
    column("lower", "Layer below"),
    column("length", "Length", hidden: desk.trench is :invented(_), numeric: true),
    column("verdict", "In this story"),
  ])

  <section id="contacts" aria-label="Recorded contacts">
    <header>
      <hgroup>
        <h2>"Recorded contacts"</h2>
        <p>
          "The story has {@rows.count(row => row.agrees == true)} of these {evidence.record.firm_contacts().size}."
        </p>
      </hgroup>
    </header>
    <data_table.Table table={@table} label="Recorded contacts">
      view cell(row, field) {
        if field == "verdict" and row.agrees is some(agrees) {
          <Outcome agrees={agrees} text={row.verdict}/>
        } else if field == "length" {
          if row.length is some(length) { "{names.length(length)}" }
        } else {
          "{@table.cell_text(row, field)}"
        }
      }
    </data_table.Table>
    if @table.page_count > 1 { <data_table.Footer table={@table}/> }
  </section>
}

view Outcome(agrees: Bool, text: Str) {
  <span class="outcome" class.against={not agrees}>
    if agrees {
      <Icon name={icons.check}/>
    } else {
      <Icon name={icons.x}/><span class="sr-only">"Contradicted: "</span>
    }
    {text}
  </span>
}
