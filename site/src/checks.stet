// Sets the chosen stair beside each of the carpenter's limits.
import fields
import icons { Icon }
import extra/data_table
import ./limits { Check, Limit, breaks, check }
import ./prose { Prose }
import ./rounding { shown_clearance }
import ./stair { Stair }
import ./wording

data CheckRow { limit: Text, allowed: Text, actual: Text, verdict: Text, is_broken: Bool }
CheckRow is fields.Fields

fn row_for(stair: Stair, made: Check) -> CheckRow {
  tape = stair.job.tape
  is_broken = breaks(stair, made.limit)
  actual = match made.limit {
    :min_height | :max_height => tape.write(wording.step_height(tape, made))
    :headroom | :throat | :foot_length =>
      tape.show(shown_clearance(tape, made.actual, made.allowed))
    else => tape.show(made.actual)
  }

  verdict = if is_broken {
    wording.shortfall(stair, made.limit)
  } else {
    wording.spare(tape, made.margin())
  }

  CheckRow { limit: made.limit.label, allowed: tape.show(made.allowed), actual, verdict, is_broken }
}

pub view Checks(stair: Stair) {
  live rows = Limit.all.filter_map(limit => row_for(stair, try check(stair, limit)))
  live columns = [
    data_table.column("limit", "Limit", sortable: false),
    data_table.column("allowed", "You allow", sortable: false, numeric: true),
    data_table.column("actual", "This stair", sortable: false, numeric: true),
    data_table.column("verdict", "Margin", sortable: false),
  ]
  live table = data_table.table(@rows, row => row.limit, @columns)

  <section class="checks">
    <h2>"Against your limits"</h2>
    <data_table.Table table={@table} label="Limits" cards={false} class="ledger">
      view cell(row, field) {
        if field == "verdict" {
          <span class="verdict" class.danger={row.is_broken} class.success={not row.is_broken}>
            <Icon name={if row.is_broken { icons.x } else { icons.check }}/>
            <span><Prose text={row.verdict}/></span>
          </span>
        } else {
          <Prose text={@table.cell_text(row, field)}/>
        }
      }
    </data_table.Table>
  </section>
}
