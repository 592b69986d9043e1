// How often each sprite loses rows, over a whole cycle.
import extra/data_table
import ../playback
import ../rules/film { Summary }
import ../rules/losses { Losses, chart }
import ../workbench
import ./pager { Pager }
import ./portrait { Portrait }

pub view Chart() {
  live rows = chart(workbench.film)
  live columns = [
    data_table.column("name", "Sprite"),
    data_table.column("frames", "Frames with a loss"),
    data_table.column("rows", "Rows lost, by frame"),
    data_table.column("present", "This frame", numeric: true, has_data: false),
    data_table.column("gap", "Longest gap", numeric: true),
    data_table.column("never_drawn", "Never drawn", numeric: true),
  ]
  live table = data_table.table(@rows, row => row.name, @columns)

  <section class="panel" aria-label="Who loses rows">
    <h2>"Who loses rows"</h2>
    <p class="hint summary">{describe(workbench.film.summary())}</p>
    <Pager of="bars"/>
    <data_table.Table
      table={@table}
      label="Lost rows"
      empty="There are no sprites."
      cards={false}
      class="losses"
    >
      view cell(row, field) {
        match field {
          "name" => <span class="cell">
            <Portrait kind={row.kind}/><span class="sprite">{row.name}</span>
          </span>
          "frames" => <HowOften row={row}/>
          "rows" => <ByFrame row={row}/>
          "present" => <span class="figure">"{row.by_frame[playback.frame_number]}"</span>
          "gap" => <span class="figure gap" class.always={row.never_drawn > 0}>
            if row.never_drawn > 0 { "always" } else { "{row.gap}" }
          </span>
          else => <span class="never" class.some={row.never_drawn > 0}>
            {row.never_drawn.with_noun("row", "rows")}
          </span>
        }
      }
    </data_table.Table>
  </section>
}

view HowOften(row: Losses) {
  <span class="cell">
    <span class="track">
      <span class="bar" style.width="{100 * row.frames / row.by_frame.size}%"></span>
    </span>
    <span class="figure often">"{row.frames} of {row.by_frame.size}"</span>
  </span>
}

// Each frame of the page has a column, which is full if the whole sprite is lost.
view ByFrame(row: Losses) {
  live page = playback.page
  live counts = @page.map(number => "{row.by_frame[number]}").join(", ")
  live frames = if @page.size == row.by_frame.size {
    ""
  } else {
    " in frames {@page[0] + 1} to {@page[0] + @page.size}"
  }

  <span class="cell">
    <span class="by-frame" role="img" aria-label="{row.name} loses {@counts}{@frames}">
      for at, number in @page key at {
        rows = row.by_frame[number]
        <span
          class="frame"
          class.present={number == playback.frame_number}
          title="Frame {number + 1}: {rows} of {row.height} rows"
        >
          <span class="bar" style.height="{100 * rows / row.height}%"></span>
        </span>
      }
    </span>
    <span class="figure total">"{row.rows}"</span>
  </span>
}

fn describe(summary: Summary) -> Text {
  flickering = summary.flickering.with_noun("sprite flickers", "sprites flicker")
  starved = "{summary.starved.with_noun("sprite has", "sprites have")} rows that are never drawn"
  match (summary.flickering, summary.starved) {
    (0, 0) => "Nothing is lost. Every sprite is whole in every frame."
    (_, 0) => "{flickering}, but every row is drawn in some frame."
    (0, _) => "{starved}."
    else => "{starved}, and another {flickering}."
  }
}
