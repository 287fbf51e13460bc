// The agents' table of everyone who has seen an apartment.
import fields
import locale
import time
import extra/data_table { DataTable, column }
import ../../share/money { dollars }
import ../../src/overviews { Overview }
import ../../src/viewings { Entry }
import ./standings { standing_of }

table Callback | label: Str | tone: Literal {
  signed       | "Signed"   | "success"
  to_call      | "To call"  | "warning"
  said_no      | "Final no" | "muted"
}

fn callback_for(apartment: Overview, number: Int) -> Callback? {
  visitor = try apartment.visitors.first_where(it => it.number == number)
  match standing_of(visitor, apartment.lease, apartment.offer.terms) {
    :signed => :signed
    :won_back => :to_call
    :said_no => :said_no
    :too_late | :not_won => none
  }
}

data Row {
  number: Int,
  name: Text,
  reach: Text,
  viewed_on: time.Date,
  agent: Text,
  limit: Int,
  objections: List<Text>,
  callback: Callback?,
}

Row is fields.Fields

fn Row.new(entry: Entry, apartment: Overview) -> Row {
  report = entry.report
  Row {
    number: entry.number,
    name: report.name,
    reach: report.reach,
    viewed_on: report.viewed_on,
    agent: entry.agent,
    limit: report.needs.limit,
    objections: report.needs.objections.map(it => Text(it)),
    callback: callback_for(apartment, entry.number),
  }
}

pub view ViewingLog(apartment: Overview) {
  live entries = Server.viewings.list(apartment.id)
  live rows = @entries.map(list => list.map(entry => Row(entry, apartment)))
  live columns = [
    column("name", "Visitor", also_shows: ["reach"]),
    column("number", "No."),
    column("viewed_on", "Viewed", also_shows: ["agent"]),
    column("limit", "Would pay"),
    column("objections", "Objections", sortable: false, cell_class: "wrap"),
    column("callback", "Callback", cell_class: "card-top", searchable: false),
  ]
  live table = data_table.table(@rows, row => "{row.number}", @columns, default_sort: "-number")

  <DataTable table={@table} label="Viewings" empty="Nobody has seen this apartment yet.">
    view cell(row, field) {
      match field {
        "name" => <div class="two-lines">
          <a class="row-link" href="/apartments/{apartment.id}/visitors/{row.number}">{row.name}</a>
          <small>{row.reach}</small>
        </div>
        "viewed_on" => <div class="two-lines">
          {locale.date(row.viewed_on)}<small>"with {row.agent}"</small>
        </div>
        "limit" => "{dollars(row.limit)}"
        "objections" => <ObjectionTags objections={row.objections}/>
        "callback" => if row.callback is some(callback) {
          <span class="status {callback.tone}">{callback.label}</span>
        }
        else => "{@table.cell_text(row, field)}"
      }
    }
  </DataTable>
}

view ObjectionTags(objections: [Text]) {
  <span class="tags">
    for objection in objections { <span class="badge">{objection}</span> }
    if objections.is_empty() { <span class="muted">"None"</span> }
  </span>
}
