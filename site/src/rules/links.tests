type Letter = a | b | c | d
type Change = count_as(Letter, Letter) | separate(Letter)

fn named(letter: Letter) -> Named {
  Named { cause: Cause { machine: "", what: letter.name }, name: letter.name }
}

test "a row takes what's under it along, and each cause can be separated by itself" (
  changes: List<Change>,
) {
  var links = Links(), rows: List<Letter> = Letter.all
  for change in changes {
    match change {
      :count_as(moved, head) => {
        links.count_as(named(moved), named(head))
        if rows[Int(moved)] == moved and rows[Int(head)] == head {
          rows = rows.map(it => if it == moved { head } else { it })
        }
      }
      :separate(letter) => {
        links.separate(named(letter).cause)
        rows[Int(letter)] = letter
      }
    }

    for letter in Letter.all {
      expect links.row_of(named(letter).cause) == named(rows[Int(letter)]).cause
      expect links.under(named(letter).cause).map(it => it.name).sorted()
        == Letter.all
          .filter(it => it != letter and rows[Int(it)] == letter)
          .map(it => named(it).name)
    }
  }

  expect json.decode_saved<Links>(json.encode(links)) == links
}
