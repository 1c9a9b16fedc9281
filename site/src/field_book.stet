// Where to set up, and every shot in the plan, as tables to take into the field.
import icons { Icon }
import extra/data_table { Column, column }
import ./desk
import ./words/entries {
  CornerEntry, Finding, LegEntry, MonumentEntry, Position, StationEntry, corner_entries, datum,
  leg_entries, monument_entries, station_entries,
}

// One page has room for the longest loop.
const one_page = data_table.Query { page_size: 50 }

const corner_columns: List<Column> = [column("number", "Corner"), column("monument", "Monument")]

const position_columns: List<Column> = [
  column("position.northing", "Northing", sortable: false),
  column("position.easting", "Easting", sortable: false),
]

const season_columns: List<Column> = [
  column("winter.text", "Winter"), column("summer.text", "Summer"),
]

// A test can't see the browser's print dialog, so it puts its own provider here.
pub port Printer {
  print()
}

pub data BrowserPrinter {}

pub BrowserPrinter is Printer {
  fn print(self) { Window.print() }
}

pub view FieldBook() {
  <section class="field-book">
    <header>
      <h2>"The field book"</h2>
      <button on.click={Printer.print()}><Icon name={icons.printer}/>"Print for the crew"</button>
    </header>
    <StationTable rows={station_entries(desk.current.stations)}/>
    <LegTable rows={leg_entries(desk.both_seasons)}/>
    <CornerPositions rows={monument_entries()}/>
    <CornerTable rows={corner_entries(desk.both_seasons)}/>
    <p class="method">
      "Northings and eastings are in feet, and both are {datum.with_commas()} at corner 1. "
      "No shot may be longer than {desk.conditions.range.with_commas()} ft. "
      "Buildings and evergreen hedges block a line all year, and the other trees only in summer. "
      "A line that grazes one is blocked. The slope of the ground hides nothing. "
      "Distances are rounded up to the foot. The farm is made up."
    </p>
  </section>
}

// This can't be sorted, so it's always in the loop's order.
view StationTable(rows: List<StationEntry>) {
  live columns = [column("name", "Station", sortable: false)]
    + position_columns
    + [column("is_off_parcel", "Note", sortable: false)]
  live table = data_table.table(rows, row => row.name, @columns, one_page)

  <div class="stations">
    <h3>"Stations, in the loop’s order"</h3>
    <data_table.Table
      table={@table}
      label="Stations"
      empty="The plan has no stations."
      cards={false}
    >
      view cell(row, field) {
        match field {
          "is_off_parcel" => {
            if row.is_control_point { <b>"Control point"</b> }
            if row.is_control_point and row.is_off_parcel { " · " }
            if row.is_off_parcel { <b>"Off the parcel"</b> }
          }
          else => <PositionOr field={field} position={row.position}>
            "{@table.cell_text(row, field)}"
          </PositionOr>
        }
      }
    </data_table.Table>
  </div>
}

// These have a table of their own, since a phone has no room for them beside both seasons.
view CornerPositions(rows: List<MonumentEntry>) {
  live table = data_table.table(rows, row => "{row.number}", corner_columns + position_columns)

  <div class="corner-positions">
    <h3>"Where the corners are"</h3>
    <data_table.Table table={@table} label="Where the corners are" cards={false}>
      view cell(row, field) {
        <PositionOr field={field} position={row.position}>
          "{@table.cell_text(row, field)}"
        </PositionOr>
      }
    </data_table.Table>
  </div>
}

view CornerTable(rows: List<CornerEntry>) {
  live columns = corner_columns + season_columns
  live table = data_table.table(rows, row => "{row.number}", @columns)

  <div class="corners">
    <h3>"Boundary corners"</h3>
    <data_table.Table table={@table} label="Boundary corners" cards={false}>
      view cell(row, field) {
        <FindingOr field={field} winter={row.winter} summer={row.summer}>
          "{@table.cell_text(row, field)}"
        </FindingOr>
      }
    </data_table.Table>
  </div>
}

view LegTable(rows: List<LegEntry>) {
  var query = one_page

  live columns = [
    column("name", "Leg"),
    column("bearing", "Bearing", sortable: false),
    column("feet", "Feet"),
  ] + season_columns
  live table = data_table.table(rows, row => row.name, @columns, @query, on.query: @query = value)

  <div class="legs">
    <h3>"Legs of the loop, {rows.sum(row => row.feet).with_commas()} ft in all"</h3>
    <data_table.Table
      table={@table}
      label="Legs of the loop"
      empty="It takes two stations to make a leg."
      cards={false}
    >
      view cell(row, field) {
        match field {
          "feet" => "{row.feet.with_commas()}"
          else => <FindingOr field={field} winter={row.winter} summer={row.summer}>
            "{@table.cell_text(row, field)}"
          </FindingOr>
        }
      }
    </data_table.Table>
  </div>
}

// A cell of `position_columns`, or else the children.
view PositionOr(field: Str, position: Position, children: view()) {
  match field {
    "position.northing" => "{position.northing.with_commas()}"
    "position.easting" => "{position.easting.with_commas()}"
    else => children()
  }
}

// A cell of `season_columns`, or else the children.
view FindingOr(field: Str, winter: Finding, summer: Finding, children: view()) {
  match field {
    "winter.text" => <Found finding={winter}/>
    "summer.text" => <Found finding={summer}/>
    else => children()
  }
}

view Found(finding: Finding) {
  <span class.fault={finding.is_fault}>{finding.text}</span>
}
