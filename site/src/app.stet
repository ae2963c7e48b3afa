import icons { Icon }
import site
import widgets/dialog
import widgets/toasts
import ./days { Days }
import ./notices { FridgeAdvice, Warnings }
import ./prompt { Prompt }
import ./rise_chart { RiseChart }
import ./schedule { Schedule }
import ./state

const config = site.Config { base: "./" }

view Page() {
  <div class="page">
    <header class="masthead">
      <h1><Icon name={icons.wheat}/>"Sourdough Day Guide"</h1>
    </header>
    <main class="bake">
      <div class="stack">
        <Prompt/><Days/><FridgeAdvice/> if state.jar is some(jar) { <RiseChart jar={jar}/> }
      </div>
      <div class="stack"><Warnings/><Schedule/></div>
    </main>
    <dialog.ConfirmDialog/>
    <toasts.ToastList/>
  </div>
}
