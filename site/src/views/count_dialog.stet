// Lets the operator count one of History's rows as another, and separate them again.
import text_search
import widgets/combobox { Combobox }
import widgets/dialog { Dialog }
import ../rules/links { Named }
import ../rules/ranking { Rank }
import ../state/edits
import ../state/session

// The list draws all that it's given, so she finds any others by typing.
const most_offered = 100

fn named(row: Rank) -> Named { Named { cause: row.key, name: row.name } }

// `rows` has all that History shows, including `moved`.
pub view CountDialog(moved: Rank, rows: [Rank], on.close) {
  var typed = ""
  live found = rows.filter(it => it.key != moved.key and text_search.contains(it.name, @typed))
  live offered = @found[..min(@found.size, most_offered)].map(named)

  fn pick(head: Named) {
    edits.count_as(named(moved), head)
    on.close()
  }

  <Dialog aria-label="Count as" on.close={on.close()}>
    <div class="stack">
      <h2>"Count “{moved.name}” as"</h2>
      <p class="muted">
        "The row that you choose keeps its name. This holds for all dates, and in History alone."
      </p>
      if rows.size < 2 {
        <p>"These days have no other row."</p>
      } else {
        <Combobox
          aria-label="Find a row"
          placeholder="Find a row"
          mode={:always_open}
          text={@typed}
          options={@offered}
          on.input={@typed = value}
          on.pick={pick(value)}
        >
          view row(option) { {option.name} }
        </Combobox>
      }
      if @found.size > @offered.size {
        <small class="muted">"Type to find the other {@found.size - @offered.size}."</small>
      }
      <button type="button" on.click={on.close()}>"Cancel"</button>
    </div>
  </Dialog>
}

// The causes that are counted under a row.
pub view Members(row: Rank) {
  for member in session.links.under(row.key) key member.cause {
    <div class="member">
      <small class="muted">"Includes {member.name}"</small>
      <button
        class="link screen-only"
        aria-label="Separate {member.name}"
        on.click={edits.separate(member)}
      >
        "Separate"
      </button>
    </div>
  }
}
