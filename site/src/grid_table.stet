// The grid itself: a row for each colleague, a column for each panel, and the appeal reserve below.
import icons { Icon }
import ../../share/duty { Duty }
import ../../share/standing { Standing }
import ../../src/grid { Cell, Column, Row }
import ./grid_cursor { Cursor }
import ./marks { DutyMark, LoadBar }
import ./when

pub view GridTable(rows: List<Row>, columns: List<Column>, edit cursor: Cursor) {
  live at = @cursor.spot(rows, columns)?.at

  <div class="scroller">
    <table role="grid" aria-label="Staff against panels">
      <thead>
        <tr>
          <th scope="col" class="person">"Colleague"</th>
          <th scope="col" class="load">"Load"</th>
          for i, column in columns key column.sitting.id {
            <PanelHeading
              column={column}
              class.starts-day={starts_day(columns, i)}
              class.crossed={@at?.column == i}
            />
          }
        </tr>
      </thead>
      <tbody>
        for line, row in rows {
          <tr>
            <th scope="row" class="person" class.crossed={@at?.line == line}>
              <span class="name">{row.profile.name}</span>
              <small>" {describe(row)}"</small>
            </th>
            <td class="load">
              "{row.load}/{row.profile.cap}"
              <LoadBar load={row.load} cap={row.profile.cap}/>
            </td>
            for i, column in columns key column.sitting.id {
              cell = row.cells.get(i) else continue
              is_current = @at?.line == line and @at?.column == i
              <td
                id={Cursor(row, column).element_id()}
                class="cell"
                class.engaged={cell.is_engaged}
                class.starts-day={starts_day(columns, i)}
                tabindex={if is_current { 0 } else { -1 }}
                aria-selected={is_current}
                aria-label="{row.profile.name}, {column.sitting.details.name}: {cell.standing.label()}"
                on.focus={@cursor = Cursor(row, column)}
              >
                <CellMarks cell={cell} shows_offers={@at?.column == i}/>
              </td>
            }
          </tr>
        }
      </tbody>
      <tfoot>
        <tr>
          <th scope="row" class="person">"Left to hear appeals"</th>
          <td></td>
          for i, column in columns key column.sitting.id {
            <ReserveCount column={column} class.starts-day={starts_day(columns, i)}/>
          }
        </tr>
      </tfoot>
    </table>
  </div>
}

fn starts_day(columns: [Column], i: Int) -> Bool {
  columns.get(i - 1)?.sitting.details.slot.day != columns.get(i)?.sitting.details.slot.day
}

pub fn describe(row: Row) -> Text {
  subject = row.profile.subject?.label else "No subject"
  if row.profile.is_senior { "Senior, {subject}" } else { subject }
}

view PanelHeading(column: Column, ...th) {
  live details = column.sitting.details

  <th scope="col" class="panel" ...>
    <small>{when.short_day(@details.slot.day)}</small>
    <strong>{@details.name}</strong>
    <small>
      if column.has_begun { "Closed" } else { {when.clock(@details.slot.from)} }
    </small>
    <small>{@details.subject.label}</small>
    <span class="places">
      for duty in Duty.all {
        is_filled = not column.empty_duties.has(duty)
        <DutyMark
          duty={duty}
          is_filled={is_filled}
          role="img"
          aria-label="{duty.label} {if is_filled { "filled" } else { "empty" }}"
        />
      }
    </span>
  </th>
}

view ReserveCount(column: Column, ...td) {
  live chairs = column.appeal_chairs.size
  live others = column.appeal_others.size

  <td
    class="reserve"
    class.short={column.shortage is not none}
    class.tight={@chairs == 1 or @chairs + @others == 2}
    ...
  >
    <strong>{@chairs.with_noun("chair", "chairs")}</strong>
    <small>" {@others.with_noun("other", "others")}"</small>
  </td>
}

// In the cursor's column, dashed letters show who could fill each empty place.
view CellMarks(cell: Cell, shows_offers: Bool) {
  duties = grid_cursor.open_duties(cell)

  if shows_offers and not duties.is_empty() {
    <span class="offers">
      for duty in duties key duty { <DutyMark duty={duty} is_filled={false}/> }
    </span>
  } else {
    <StandingMark standing={cell.standing}/>
  }
}

view StandingMark(standing: Standing) {
  match standing {
    :placed(duty) => <DutyMark duty={duty}/>
    :sat => <span class="mark"><Icon name={icons.ban}/></span>
    :knows_family => <span class="mark knows"><Icon name={icons.handshake}/></span>
    :off_roster => <span class="mark"></span>
    :reserve => <span class="mark free"></span>
    :last_reserve => <span class="mark needed"><Icon name={icons.shield}/></span>
  }
}

const explained: List<Standing> = [
  :placed(:chair), :placed(:interviewer), :placed(:observer), :reserve, :last_reserve,
  :knows_family, :sat,
]

pub view Legend() {
  <ul class="legend" aria-label="Legend">
    for i, standing in explained key i {
      <li><StandingMark standing={standing}/>{standing.label()}</li>
    }
    <li><span class="mark engaged"></span>"Busy then"</li>
  </ul>
}
