import icons { Icon }
import ./views/categories { Categories }

view Page() {
  <div class="page">
    <header class="masthead">
      <h1><Icon name={icons.sliders_horizontal}/>"Paycheck Budget Sliders"</h1>
    </header>
    <main>
      <div class="plan"><Categories/></div>
    </main>
  </div>
}
