// What the page says before someone has a plan of their own.
import icons { Icon }
import ../state/batches
import ../state/files
import ../state/saved

pub view ExampleNotice() {
  if saved.is_unreadable {
    <p class="notice" role="alert">"Your saved plan couldn't be read, so this is the example."</p>
  } else if saved.is_example {
    <p class="notice">
      "This fleet is made up. "
      <button class="link" on.click={files.start_empty()}>"Start your own"</button>
    </p>
  }
}

pub view Welcome() {
  <section class="panel welcome">
    <Icon name={icons.calendar_range}/>
    <h2>"Start with the phones that you have"</h2>
    <p class="muted">
      "Add each batch, with the end of its contract and of its security updates. Every department then gets a lane to draw waves in."
    </p>
    <div class="row">
      <button class="primary" on.click={batches.show_form(:adding)}>"Add batch"</button>
      <button on.click={files.set_choosing(true)}>"Open a CSV file"</button>
      <button on.click={files.load_example()}>"See the example"</button>
    </div>
  </section>
}
