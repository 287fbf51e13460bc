// The agents' table of everyone who has seen an apartment.
import fields
import locale
import time
import extra/data_table { DataTable, column }
import ../../share/money { dollars }
import ../../src/viewings { Entry }

data Row {
  number: Int,
  name: Text,
  reach: Text,
  viewed_on: time.Date,
  agent: Text,
  limit: Int,
  objections: List<Text>,
}

Row is fields.Fields

fn Row.new(entry: Entry) -> Row {
  report = entry.report
  Row {
    number: entry.number,
    name: report.name,
    reach: report.reach,
    viewed_on: report.viewed_on,
    agent: entry.agent,
    limit: report.needs.limit,
    objections: report.needs.objections.map(it => Text(it)),
  }
}

pub view ViewingLog(id: Text) {
  live entries = Server.viewings.list(id)
  live rows = @entries.map(list => list.map(entry => Row(entry)))
  live columns = [
    column("name", "Visitor", also_shows: ["reach"]),
    column("number", "No."),
    column("viewed_on", "Viewed", also_shows: ["agent"]),
    column("limit", "Would pay"),
    column("objections", "Objections", sortable: false, cell_class: "wrap"),
  ]
  live table = data_table.table(@rows, row => "{row.number}", @columns, default_sort: "-number")

  <DataTable table={@table} label="Viewings" empty="Nobody has seen this apartment yet.">
    view cell(row, field) {
      match field {
        "name" => <div class="two-lines">
          <a class="row-link" href="/apartments/{id}/visitors/{row.number}">{row.name}</a>
          <small>{row.reach}</small>
        </div>
        "viewed_on" => <div class="two-lines">
          {locale.date(row.viewed_on)}<small>"with {row.agent}"</small>
        </div>
        "limit" => "{dollars(row.limit)}"
        "objections" => <ObjectionTags objections={row.objections}/>
        else => "{@table.cell_text(row, field)}"
      }
    }
  </DataTable>
}

view ObjectionTags(objections: [Text]) {
  <span class="tags">
    for objection in objections { <span class="badge">{objection}</span> }
    if objections.is_empty() { <span class="muted">"None"</span> }
  </span>
}
