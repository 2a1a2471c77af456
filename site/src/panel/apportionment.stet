// The panel beside the final map. A tithe map came with a numbered list, called its apportionment.
import fields
import icons { Icon }
import extra/data_table
import ../land/land { holding_count }
import ../play/chronicle { verdict, wanderings }
import ../play/current
import ../play/hindsight
import ../play/session
import ../rules/landmarks { last_generation, year_of }
import ../rules/parishes { Parish }
import ../rules/survey { Entry, count_in_place }

data Line { number: Int, name: Text, now_in: Text, parish: Parish, story: Text, is_astray: Bool }
Line is fields.Fields

fn line_for(entry: Entry) -> Line {
  Line {
    number: entry.holding.number,
    name: entry.holding.name,
    now_in: current.land.name_of(entry.last_parish()),
    parish: entry.last_parish(),
    story: wanderings(current.land, entry),
    is_astray: entry.is_astray(),
  }
}

pub view SurveyPanel(on.move_on) {
  live in_place = count_in_place(current.land, current.walk.border)
  live returned = hindsight.entries.count(entry => not entry.is_astray())

  <div class="leaf" tabindex="0">
    <h3>"The tithe map of {year_of(last_generation)}"</h3>
    <h2>{verdict(current.game.is_lost(), @in_place)}</h2>
    <p class="summary">
      <b>"{@in_place} of {holding_count}"</b>
      " holdings are in the parish that they began in"
      if @returned > 0 { ", counting {@returned} that strayed and came back." } else { "." }
      if current.game.is_lost() {
        " {current.land.name_of(:home)} was last walked in {year_of(current.walk.generation - 1)}."
      }
    </p>
    <Apportionment/>
  </div>
  <footer>
    <div class="pair">
      <button autofocus on.click={hindsight.run_through()}>
        <Icon name={icons.play}/>"Watch 200 years"
      </button>
      <button on.click={await session.start_again()}>
        <Icon name={icons.rotate_ccw}/>"Try again"
      </button>
    </div>
    <button class="primary big" on.click={on.move_on()}>"Walk another parish"</button>
  </footer>
}

view Apportionment() {
  // One page has room for every holding.
  var query = data_table.Query { page_size: holding_count }
  live columns = [
    data_table.column("number", "No.", width: 52),
    data_table.column("name", "Holding"),
    data_table.column("now_in", "Now in", width: 96),
  ]
  live lines = hindsight.entries.map(line_for)
  live table =
    data_table.table(@lines, line => "{line.number}", @columns, @query, on.query: @query = value)

  <data_table.Table
    table={@table}
    label="Holdings that changed parishes"
    empty="Nothing ever changed parishes."
    cards={false}
    class="apportionment"
  >
    view cell(line, field) {
      match field {
        "number" => <span class="tag" class.returned={not line.is_astray}>{line.number}</span>
        "name" => <div class="holding-name"><b>{line.name}</b><small>{line.story}</small></div>
        else => <span class="now-in in-{line.parish.name}">{line.now_in}</span>
      }
    }
  </data_table.Table>
}
