import icons { Icon }
import uploads
import widgets/dialog
import widgets/menus { MenuItem }
import ../rules/sheets
import ../state/files

pub view FileMenu() {
  <menus.Menu>
    view label() { <Icon name={icons.folder}/> "File" }
    <MenuItem on.click={files.set_choosing(true)}>"Open a plan or batches…"</MenuItem>
    <hr/>
    <MenuItem on.click={files.download_plan()}>"Download the plan"</MenuItem>
    <MenuItem on.click={files.download_batches()}>"Download batches as CSV"</MenuItem>
    <MenuItem on.click={files.download_handovers()}>"Download handovers as CSV"</MenuItem>
    <hr/>
    <MenuItem on.click={files.start_empty()}>"Start an empty plan"</MenuItem>
    <MenuItem on.click={files.load_example()}>"Load the example"</MenuItem>
  </menus.Menu>
}

pub view OpenDialog() {
  if not files.is_choosing { return }

  <dialog.Dialog aria-label="Open a file" on.close={files.set_choosing(false)}>
    <div class="stack">
      <h2>"Open a plan or batches"</h2>
      <p>
        "A downloaded plan replaces this one. A CSV file replaces the batches, and keeps the desk's limits, "
        "and the waves and freezes of the departments that it names. It needs dates such as 2027-03-31, and these columns:"
      </p>
      <code>{sheets.batch_columns().join(", ")}</code>
      <p>
        "The last column may be blank or left out, which gives no spares in hand. "
        "A heading may have capitals, and spaces for its underscores."
      </p>
      <uploads.DropZone class="empty" on.files={files.open(value.first() else return)}>
        <p>"Drop a file here, or"</p>
        <uploads.FileButton
          accept=".json,.csv"
          multiple={false}
          on.files={files.open(value.first() else return)}
        >
          "Choose a file"
        </uploads.FileButton>
      </uploads.DropZone>
      if files.problem is some(problem) { <p class="problem" role="alert">{problem}</p> }
      <footer class="row">
        <button class="end" on.click={files.set_choosing(false)}>"Cancel"</button>
      </footer>
    </div>
  </dialog.Dialog>
}
