// The form for the line's machines, speed and breaks.
import icons { Icon }
import widgets/dialog { AlertDialog }
import ../rules/drafts { BreakDraft, LineDraft, MachineDraft }
import ../state/edits
import ../state/session

pub view LineDialog() {
  var opened = session.line
  var opened_for = session.reopened_id
  var draft = LineDraft.of(session.line)
  var mistake = ""

  fn save() {
    line = @draft.finish() catch found {
      @mistake = found.message
      return
    }

    edits.revise_line(@opened, @opened_for, line)
  }

  <AlertDialog class="roomy" aria-label="Set up the line" on.close={session.close_dialog()}>
    <form on.submit={save()}>
      <h2>"Set up the line"</h2>
      if session.reopened_id is not none {
        <p class="alert">
          "This is the reopened shift’s own setup, and changes that shift alone. The plant’s returns when it’s kept or cleared."
        </p>
      }
      <div class="fields">
        <label>"The palletizer’s tag" <input value={edit @draft.palletizer}/></label>
        <label>
          "Cases an hour" <input inputmode="numeric" value={edit @draft.cases_per_hour}/>
          <small>"Until the log gives a RATE"</small>
        </label>
        <label>
          "Seconds a restart has to run" <input inputmode="numeric" value={edit @draft.hold}/>
        </label>
      </div>
      <div class="rows">
        <h3>"Other machines"</h3>
        <p class="muted">
          "Seconds away is about how long the palletizer runs on after that machine stops."
        </p>
        <div class="machine muted" aria-hidden="true">
          <span>"Tag"</span><span>"Name"</span><span>"Place"</span><span>"Seconds away"</span>
        </div>
        for i, row in @draft.machines {
          <MachineRow
            number={i + 1}
            machine={edit @draft.machines[i]}
            on.remove={@draft.machines.retain(it => it.id != row.id)}
          />
        }
        <button type="button" class="small" on.click={@draft.add_machine()}>"Add a machine"</button>
      </div>
      <div class="rows">
        <h3>"Planned breaks"</h3>
        for i, row in @draft.breaks {
          <BreakRow
            number={i + 1}
            planned={edit @draft.breaks[i]}
            on.remove={@draft.breaks.retain(it => it.id != row.id)}
          />
        }
        <button type="button" class="small" on.click={@draft.add_break()}>"Add a break"</button>
      </div>
      <div class="rows">
        <h3>"Phrases that mean a machine is only waiting"</h3>
        <label>"For bottles or cases" <input value={edit @draft.starved}/></label>
        <label>"For pallets or sheets" <input value={edit @draft.supply}/></label>
        <label>"For room downstream" <input value={edit @draft.blocked}/></label>
      </div>
      <footer>
        if not @mistake.is_empty() { <p class="danger mistake" role="alert">{@mistake}</p> }
        <button type="button" on.click={session.close_dialog()}>"Cancel"</button>
        <button class="primary">"Save the line"</button>
      </footer>
    </form>
  </AlertDialog>
}

view MachineRow(number: Int, edit machine: MachineDraft, on.remove) {
  <div class="machine">
    <input aria-label="Tag of machine {number}" value={edit @machine.tag}/>
    <input aria-label="Name of machine {number}" value={edit @machine.name}/>
    <select aria-label="Place of machine {number}" value={edit @machine.side}>
      <option value="upstream">"Upstream"</option>
      <option value="feeder">"Pallets or sheets"</option>
      <option value="downstream">"Downstream"</option>
    </select>
    <input
      aria-label="Seconds to machine {number}"
      inputmode="numeric"
      value={edit @machine.travel}
    />
    <RemoveButton aria-label="Remove machine {number}" on.click={on.remove()}/>
  </div>
}

view BreakRow(number: Int, edit planned: BreakDraft, on.remove) {
  <div class="row planned">
    <input type="time" aria-label="Start of break {number}" value={edit @planned.start}/>
    "for"
    <input
      aria-label="Minutes of break {number}"
      inputmode="numeric"
      value={edit @planned.minutes}
    />
    "minutes"
    <RemoveButton aria-label="Remove break {number}" on.click={on.remove()}/>
  </div>
}

view RemoveButton(...button) {
  <button type="button" class="ghost icon" ...><Icon name={icons.x}/></button>
}
