import extra/tui

table tui_color(color: Color) -> tui.Color {
  :red    => :red
  :green  => :green
  :blue   => :numbered(12)
  :yellow => :yellow
  :purple => :magenta
}

test "a line has the same text and color codes that extra/tui gives it" (row: List<Glyph>) {
  end = (row.find_last_where(glyph => glyph.byte != ' ') else -1) + 1
  runs = row[..end].chunks_by(glyph => glyph.color).map(run => tui.Run {
    text: run.map(glyph => u8(glyph.byte)).utf8_lossy(),
    style: tui.Style { color: run[0].color.map(tui_color) else :usual },
  })

  expect format_row(row, false) == tui.format_runs(runs, :plain)
  expect format_row(row, true) == tui.format_runs(runs, :ansi16)
}
