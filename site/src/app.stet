import icons { Icon }
import site
import widgets/dialog
import widgets/tabs
import widgets/toasts
import ./clock { DeviceClock, WallClock }
import ./days { Days }
import ./hours_editor { HoursEditor }
import ./notices { FridgeAdvice, ReadyLine, Warnings }
import ./practice_bar { PracticeBar }
import ./prompt { Prompt }
import ./recipe_editor { RecipeEditor }
import ./reminders { TabTitle }
import ./rise_chart { RiseChart }
import ./schedule { Schedule }
import ./state

const config = site.Config { base: "./" }

with WallClock = DeviceClock {}

table Screen | label: Str {
  bake       | "My bake"
  recipe     | "Recipe"
  hours      | "My hours"
}

var screen = Screen.bake

view Page() {
  <TabTitle/>
  <div class="page">
    <header class="masthead">
      <h1><Icon name={icons.wheat}/>"Sourdough Day Guide"</h1>
      <tabs.Tabs
        id="screens"
        aria-label="Screens"
        items={Screen.all}
        selected={@screen}
        on.select={@screen = value}
      >
        view label(tab) { {tab.label} }
      </tabs.Tabs>
    </header>
    if state.has_lost_data {
      <p class="alert warning">
        "Some of what this browser had saved couldn't be read. Check your bake, recipe and hours."
      </p>
    }
    <PracticeBar/>
    <main>
      <tabs.Panel id="screens" class="two-columns">
        <div class="stack"><MainColumn/></div>
        // The schedule is on every screen, so that an edit shows its effect at once.
        <div class="stack"><ReadyLine/><Warnings/><FridgeAdvice/><Schedule/></div>
      </tabs.Panel>
    </main>
    <dialog.ConfirmDialog/>
    <toasts.ToastList/>
  </div>
}

view MainColumn() {
  match @screen {
    :bake => <Prompt/>
    :recipe => <RecipeEditor/>
    :hours => <HoursEditor/>
  }
  <Days/>
  if @screen == :bake and state.jar is some(jar) { <RiseChart jar={jar}/> }
}
