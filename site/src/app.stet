// A planner for monitor arms. This file lays out the page's parts.
import widgets/dialog
import widgets/shortcuts
import widgets/tabs
import widgets/toasts
import widgets/tooltips
import ./arrangements { ArrangementTabs }
import ./commands
import ./coverage { Coverage }
import ./editor
import ./findings { Findings }
import ./inspector { Inspector }
import ./stage { Stage }
import ./switch_list { SwitchesFromHere }
import ./toolbar { Toolbar }

view Page() {
  var listener = shortcuts.Listener()

  <div
    class="app"
    on.keydown={if @listener.press(event, commands.all) is some(id) { commands.run(id) }}
  >
    <Toolbar/>
    <main>
      <ArrangementTabs/>
      <tabs.Panel id="arrangements" class="drawing"><Stage/></tabs.Panel>
      <div class="reports">
        <Findings/>
        if editor.plan.arrangements.size > 1 { <SwitchesFromHere/> }
        if editor.selected is some(screen) { <Coverage screen={screen}/> }
      </div>
    </main>
    <Inspector/>
    <dialog.ConfirmDialog/>
    <toasts.ToastList/>
    <tooltips.Tooltips/>
  </div>
}
