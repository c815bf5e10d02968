import icons { Icon }
import widgets/tooltips
import ./views/calendar { Calendar }
import ./views/summary { Summary }

view Page() {
  <div class="app">
    <header class="masthead dark">
      <div class="row">
        <h1><Icon name={icons.smartphone}/>"Phone Replacement Waves"</h1>
      </div>
      <Summary/>
    </header>
    <main><Calendar/></main>
    <tooltips.Tooltips/>
  </div>
}
