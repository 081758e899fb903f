// Reads what the commands print.

pub fn number(cell: Str) -> F64 { cell.to_float() else panic("{cell} isn't a number") }

// The cells of each row below the header.
pub fn csv_rows(text: Str) -> List<List<Text>> {
  text.lines()[1..].map(line => line.split(',').map(cell => "{cell}"))
}

// The words on each line of one of a report's five parts, after its title.
pub fn report_part(report: Str, part: Size) -> List<List<Text>> {
  report.split_text("\n\n")
    .list()[part]
    .lines()[1..]
    .map(line => line.words().map(word => "{word}"))
}
