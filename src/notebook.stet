// The pages that the player consults.
import unicode
import ./cast { Gatherer }

pub fn cast_list(party: [Gatherer]) -> Text {
  var rows: List<List<Text>> = [["WHO", "HEAD (wall)", "FEET (floor)", "SNACK (pool)"]]
  for who in party {
    rows.push([who.title, who.head.label, who.feet.label, who.snack.label])
  }

  indented_table(rows)
}

fn indented_table(rows: [List<Text>]) -> Text {
  unicode.format_table(rows, []).lines().map(line => "  {line}").join("\n")
}
