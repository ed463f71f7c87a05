// A puzzle in which wax pistons, warmed by a wandering sunbeam, lift a bucket out of a cave.
import icons { Icon }
import widgets/dialog
import widgets/shortcuts
import widgets/tabs
import widgets/toasts
import widgets/tooltips
import ./state/commands { commands, perform }
import ./state/sound
import ./state/touch
import ./state/workshop
import ./views/briefing { Briefing, CaveTabs }
import ./views/footing { Footing }
import ./views/help { Help }
import ./views/inspector { Inspector }
import ./views/stage { Stage }
import ./views/toolbox { Toolbox }
import ./views/traces { Traces }
import ./views/transport { Transport }
import ./views/verdict { Verdict }

// No button, key or task starts over unless the player has agreed to it.
claim before workshop.start_over() { dialog.confirm returned true }

view Page() {
  var listener = shortcuts.Listener()

  <main
    class="dark"
    on.mount={touch.watch_page()}
    on.keydown={if @listener.press(event, commands()) is some(id) { perform(id, event.repeat) }}
  >
    <header>
      <h1>"The Sinkhole Sun Engine"</h1>
      <CaveTabs/>
      <div class="extras"><SoundButton/><Help/></div>
    </header>
    <tabs.Panel id="caves" class="bench">
      <div class="theater">
        <Stage/>
        <Transport/>
      </div>
      <aside>
        <Verdict/>
        <Briefing/>
        <Toolbox/>
        <Inspector/>
      </aside>
      <Traces/>
    </tabs.Panel>
    <Footing/>
    <dialog.ConfirmDialog/>
    <toasts.ToastList/>
    <tooltips.Tooltips/>
  </main>
}

view SoundButton() {
  label = if sound.is_on { "Turn the sound off" } else { "Turn the sound on" }

  <button class="ghost icon" aria-label={label} data-tip={label} on.click={sound.toggle()}>
    <Icon name={if sound.is_on { icons.volume_2 } else { icons.volume_x }}/>
  </button>
}
