import icons { Icon }
import ../rules/catalog { Place }
import ../rules/cells { Cell }
import ../rules/phrases { Phrase }
import ../state/listing
import ../state/store

pub view CellView(place: Place, phrase: Phrase, cell: Cell) {
  <div
    id={listing.cell_id(place)}
    class="cell is-{cell.state.name}"
    class.inherited={cell.is_inherited}
  >
    if phrase.is_counted { <small class="form">{cell.slot.form.name}</small> }
    <div class="content">
      if cell.state != :missing { <div class="wording" dir="auto">{cell.text}</div> }
      <Mark cell={cell}/>
    </div>
  </div>
}

// Says in words what a cell's color says.
pub view Mark(cell: Cell) {
  match cell.state {
    :missing if cell.is_inherited => <small class="mark">"Nothing to inherit"</small>
    :missing => <small class="mark missing"><Icon name={icons.circle_dashed}/>"Missing"</small>
    :changed => <small class="mark stale"><Icon name={icons.triangle_alert}/>"Stale"</small>
    :waiting => <small class="mark stale"><Icon name={icons.hourglass}/>"Stale upstream"</small>
    :current => if cell.is_inherited { <small class="mark sr-only">"Inherited"</small> }
  }
}
