import icons { Icon }
import ../state/saved
import ../state/waves
import ./assumptions { Assumptions }
import ./file_menu { FileMenu }

pub view Toolbar() {
  var shows_assumptions = false

  <div class="row end toolbar">
    <button
      class="ghost icon"
      aria-label="Undo"
      data-tip="Undo"
      disabled={not saved.can_undo}
      on.click={saved.undo_change()}
    >
      <Icon name={icons.undo_2}/>
    </button>
    <button
      class="ghost icon"
      aria-label="Redo"
      data-tip="Redo"
      disabled={not saved.can_redo}
      on.click={saved.redo_change()}
    >
      <Icon name={icons.redo_2}/>
    </button>
    <button disabled={saved.current.batches.is_empty()} on.click={waves.suggest()}>
      <Icon name={icons.wand_sparkles}/>"Suggest waves"
    </button>
    <button on.click={@shows_assumptions = true}>
      <Icon name={icons.sliders_horizontal}/>"Assumptions"
    </button>
    <FileMenu/>
  </div>
  if @shows_assumptions { <Assumptions on.close={@shows_assumptions = false}/> }
}
