// The registrars' list of inquiries.
import extra/data_table
import widgets/relative_time { RelativeTime }
import widgets/tabs
import ../../src/desk { Standing, Summary, Tray }
import ../../src/register
import ./layout { Shell }

table title(tray: Tray) -> Str {
  :to_review => "To review"
  :waiting   => "Asked"
  :closed    => "Closed"
}

table when_empty(tray: Tray) -> Str {
  :to_review => "No inquiry is waiting for a registrar."
  :waiting   => "No question is waiting for an answer."
  :closed    => "No inquiry has been closed yet."
}

view Desk(edit tray: Tray = :to_review) at "/desk" in Shell {
  live everything = await Server.desk.list()
  live overview = await Server.register.overview()

  <title>"The inquiry desk"</title>
  <h1>"The inquiry desk"</h1>
  if @overview.surnames.is_blank() {
    <p class="alert">
      <span>
        "Names that families give with the surname won't match yet. "
        <a href="/register">"Set the surname"</a>
      </span>
    </p>
  }
  <tabs.Tabs
    id="trays"
    aria-label="Trays"
    items={Tray.all}
    selected={@tray}
    on.select={@tray = value}
  >
    view label(tab) {
      "{title(tab)} "
      <span class="badge">"{@everything.count(it => it.standing.tray == tab)}"</span>
    }
  </tabs.Tabs>
  <tabs.Panel id="trays">
    <Inquiries key={@tray} tray={@tray} rows={@everything.filter(it => it.standing.tray == @tray)}/>
  </tabs.Panel>
}

view Inquiries(tray: Tray, rows: List<Summary>) {
  live columns = [
    data_table.column("applicant", "Applicant"),
    data_table.column("remembered", "Names, from the parent back", sortable: false),
    data_table.column("hometown", "Home town"),
    data_table.column("standing", "Standing", searchable: false),
    data_table.column("changed_at", "Last changed", searchable: false),
  ]

  // Whoever has waited longest comes first.
  live order = if tray is :closed { "-changed_at" } else { "changed_at" }
  live table = data_table.table(rows, row => row.id, @columns, default_sort: @order)

  <div class="stack">
    <div class="short-form"><data_table.Search table={@table}/></div>
    <data_table.Table table={@table} label={title(tray)} empty={when_empty(tray)}>
      view cell(row, field) {
        match field {
          "applicant" => <a class="row-link" href="/desk/{row.id}"><b>{row.applicant}</b></a>
          "standing" => <StandingBadge standing={row.standing}/>
          "changed_at" => <RelativeTime at={row.changed_at} is_past={true}/>
          else => "{@table.cell_text(row, field)}"
        }
      }
    </data_table.Table>
    if @table.page_count > 1 { <data_table.Footer table={@table}/> }
  </div>
}

table tone(standing: Standing) -> Literal {
  :one_line      => "success"
  :proposed      => "primary"
  :outdated      => "warning"
  :new_line      => "warning"
  :several_lines => "warning"
  :no_line       => "danger"
  else           => ""
}

pub view StandingBadge(standing: Standing) {
  <span class="badge {tone(standing)}">{standing.label}</span>
}
