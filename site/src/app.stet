import widgets/toasts
import widgets/tooltips
import ./views/inspector { Inspector }
import ./views/stage { Stage }
import ./views/toolbox { Toolbox }
import ./views/traces { Traces }
import ./views/transport { Transport }

view Page() {
  <main class="dark">
    <header>
      <h1>"The Sinkhole Sun Engine"</h1>
    </header>
    <div class="bench">
      <div class="theater">
        <Stage/>
        <Transport/>
      </div>
      <aside>
        <Toolbox/>
        <Inspector/>
      </aside>
      <Traces/>
    </div>
    <toasts.ToastList/>
    <tooltips.Tooltips/>
  </main>
}
