// The table of entries, with the last made first.
import fields
import locale
import extra/data_table { column }
import ../current
import ../narration { in_brief }
import ../rules/entry { Diary, Entry }
import ../rules/memory { recalls, span }
import ../rules/progress { repeats }
import ../rules/review { Review }

data Line { id: Text, at: Int, tree: Text }
Line is fields.Fields

const columns = [
  column("tree", "Tree", sortable: false),
  column("date", "Date", sortable: false, has_data: false),
  figure("drops", "Drops"),
  figure("score", "Score"),
  figure("premature", "Premature"),
  figure("memory", "Memory"),
]

fn figure(field: Str, label: Str) -> data_table.Column {
  column(field, label, sortable: false, numeric: true, has_data: false)
}

pub view Listing(contents: Diary, on.open: Text) {
  live marks = repeats(contents.entries)
  live lines = List
    .filled_by(contents.ids.size, at => {
      Line { id: contents.ids[at], at, tree: contents.entries[at].tree.title() }
    })
    .reversed()
  live mornings = data_table.table(@lines, line => line.id, columns)

  <h3>"Morning by morning"</h3>
  <data_table.Table table={@mornings} label="Every morning" class="mornings figures-abreast">
    view cell(line, field) {
      if field == "tree" {
        is_shut = current.is_given_away_by(contents.entries[line.at].tree)
        <button class="plain row-link" disabled={is_shut} on.click={on.open(line.id)}>
          <strong>{line.tree}</strong>
        </button>
        if @marks[line.at] { " " <span class="badge">"Repeat"</span> }
        if is_shut { <small>"Finish your morning on this tree first."</small> }
      } else {
        <Figure entry={contents.entries[line.at]} field={field}/>
      }
    }
  </data_table.Table>
  <data_table.Footer table={@mornings}/>
}

// Only the mornings on this page of the table are reviewed, so a long diary opens as quickly.
view Figure(entry: Entry, field: Str) {
  match field {
    "date" => "{locale.date(entry.date)}"
    "drops" => "{entry.drops.with_commas()}"
    "score" => <b>{entry.score}</b><i aria-hidden="true" style.--share="{entry.score}%"></i>
    "premature" => "{Review(entry.round()).count(:premature)}"
    "memory" => <span>{in_brief(span(recalls(entry.round())))}</span>
    else => {}
  }
}
