import icons { Icon }
import site
import widgets/dialog
import ./prompt { Prompt }
import ./schedule { Schedule }

const config = site.Config { base: "./" }

view Page() {
  <div class="page">
    <header class="masthead">
      <h1><Icon name={icons.wheat}/>"Sourdough Day Guide"</h1>
    </header>
    <main class="bake">
      <div class="stack"><Prompt/></div>
      <Schedule/>
    </main>
    <dialog.ConfirmDialog/>
  </div>
}
