import widgets/tabs
import widgets/toasts
import widgets/tooltips
import ./views/briefing { Briefing, CaveTabs }
import ./views/inspector { Inspector }
import ./views/stage { Stage }
import ./views/toolbox { Toolbox }
import ./views/traces { Traces }
import ./views/transport { Transport }

view Page() {
  <main class="dark">
    <header>
      <h1>"The Sinkhole Sun Engine"</h1>
      <CaveTabs/>
    </header>
    <tabs.Panel id="caves" class="bench">
      <div class="theater">
        <Stage/>
        <Transport/>
      </div>
      <aside>
        <Briefing/>
        <Toolbox/>
        <Inspector/>
      </aside>
      <Traces/>
    </tabs.Panel>
    <toasts.ToastList/>
    <tooltips.Tooltips/>
  </main>
}
