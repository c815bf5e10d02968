import icons { Icon }
import widgets/toasts
import widgets/tooltips
import ./state/figures
import ./state/keys
import ./views/attention { Attention }
import ./views/batch_form { BatchDialog }
import ./views/calendar { Calendar }
import ./views/entry_form { EntryDialog }
import ./views/file_menu { OpenDialog }
import ./views/inspector { Inspector }
import ./views/lists { Lists }
import ./views/summary { Summary }
import ./views/toolbar { Toolbar }
import ./views/welcome { ExampleNotice, Welcome }
import ./views/whereabouts { Whereabouts }

view Page() {
  <div class="app" on.keydown={keys.press(event)}>
    <header class="masthead">
      <div class="row">
        <h1><Icon name={icons.smartphone}/>"Phone Replacement Waves"</h1>
        <ExampleNotice/>
        <Toolbar/>
      </div>
      <Summary/>
    </header>
    <main>
      if figures.plan.batches.is_empty() { <Welcome/> } else { <Workspace/> }
    </main>
    <BatchDialog/>
    <EntryDialog/>
    <OpenDialog/>
    <tooltips.Tooltips/>
    <toasts.ToastList/>
  </div>
}

view Workspace() {
  <Calendar/>
  <aside>
    if figures.selected_wave is some(wave) { <Inspector wave={wave}/> } else { <Attention/> }
    <Whereabouts/>
  </aside>
  <Lists/>
}
