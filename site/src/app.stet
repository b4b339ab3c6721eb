// The page's frame.
import icons { Icon }
import widgets/dialog
import widgets/shortcuts
import widgets/toasts
import widgets/tooltips
import ./keys { Shortcut }
import ./rules/study { Study }
import ./state/clock
import ./state/edits
import ./state/rewind
import ./state/session
import ./views/comparison { Comparison }
import ./views/controls { Controls }
import ./views/findings { Findings }
import ./views/help { Help }
import ./views/plan { Plan }
import ./views/scene { Scene }
import ./views/shelf { Shelf }
import ./views/timeline { Timeline }
import ./views/transport { Transport }

// Nothing alters her list or her weekday while the clock is still on its way to a time that she has
// chosen.
claim before Study.make() { rewind.finish called }
claim before Study.replace_steps() { rewind.finish called }
claim before Study.open() { rewind.finish called }
claim before Study.bring_back() { rewind.finish called }
claim before Study.replace_trips() { rewind.finish called }

view Page() {
  var listener = shortcuts.Listener()
  var shows_help = false
  var is_comparing = false

  fn compare() {
    clock.pause()
    @is_comparing = true
  }

  fn run(shortcut: Shortcut) {
    // A key can get past the comparison's dialog, from a toast that's showing above it.
    if @is_comparing { return }

    rewind.finish()
    match shortcut {
      :play_or_pause => clock.play_or_pause()
      :step => clock.advance_one_second()
      :switch_method =>
        edits.make(:method(if session.settings.method == :buttons { :keypads } else { :buttons }))
      :help => @shows_help = true
    }
  }

  <main
    class="dark"
    on.keydown={if @listener.press(event, keys.commands) is some(shortcut) { run(shortcut) }}
  >
    <header>
      <div class="title">
        <img src="/icon.svg" alt="" width="32" height="32"/>
        <h1>"Elevator Bank Console"</h1>
      </div>
      <Transport/>
      <div class="more">
        <button class="compare" on.click={compare()}>
          <Icon name={icons.calendar_days}/>"Compare the week"
        </button>
        <button class="ghost about" on.click={@shows_help = true}>
          <Icon name={icons.info}/>"How it works"
        </button>
      </div>
    </header>
    <aside class="panel controls" aria-label="Controls for your tower">
      <Controls on.shortcut={run(value)}/>
      <Plan/>
      <Shelf/>
    </aside>
    <Scene/>
    <Timeline/>
    <aside class="panel findings" aria-label="Findings"><Findings/></aside>
    if @shows_help { <Help on.close={@shows_help = false}/> }
    if @is_comparing { <Comparison on.close={@is_comparing = false}/> }
    <dialog.ConfirmDialog/>
    <toasts.ToastList/>
    <tooltips.Tooltips/>
  </main>
}
