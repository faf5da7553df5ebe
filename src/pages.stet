// The tables that the coach reads. Every line of a page ends with a newline.
import unicode
import ./reports { WalkName }
import ./state { Walk }

pub fn walks(all: [(WalkName, Walk)]) -> Text {
  var rows: List<List<Text>> = [["walk", "first heard", "strides"]]
  for (name, walk) in all {
    first_heard = Moment.from_seconds(walk.first_heard.seconds())
    rows.push([name, "{first_heard}", "{walk.contacts_made(:left) + walk.contacts_made(:right)}"])
  }

  unicode.format_table(rows, [:left, :left, :right])
}
