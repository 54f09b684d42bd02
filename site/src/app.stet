// A planner for monitor arms. This file lays out the page's parts.
import icons { Icon }
import widgets/tabs
import ./arrangements { ArrangementTabs }
import ./coverage { Coverage }
import ./editor
import ./findings { Findings }
import ./stage { Stage }

view Page() {
  <div class="app" on.keydown.escape={editor.discard_draft()}>
    <header>
      <h1><Icon name={icons.monitor_cog}/>"Elbow Room"</h1>
    </header>
    <main>
      <ArrangementTabs/>
      <tabs.Panel id="arrangements" class="drawing"><Stage/></tabs.Panel>
      <div class="reports">
        <Findings/>
        if editor.selected is some(screen) { <Coverage screen={screen}/> }
      </div>
    </main>
  </div>
}
