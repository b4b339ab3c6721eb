// The page's frame.
import icons { Icon }
import widgets/dialog
import widgets/toasts
import widgets/tooltips
import ./keys
import ./rules/study { Study }
import ./state/overlay
import ./state/rewind
import ./views/change_list { ChangeList }
import ./views/comparison { Comparison }
import ./views/controls { Controls }
import ./views/findings { Findings }
import ./views/help { Help }
import ./views/plan_list { PlanList }
import ./views/scene { Scene }
import ./views/timeline { Timeline }
import ./views/transport { Transport }

// Nothing alters her list or her weekday while the clock is still on its way to a time that she has
// chosen.
claim before Study.make() { rewind.finish called }
claim before Study.replace_steps() { rewind.finish called }
claim before Study.open() { rewind.finish called }
claim before Study.bring_back() { rewind.finish called }
claim before Study.replace_trips() { rewind.finish called }

view Page() {
  <main class="dark" on.keydown={keys.press(event)}>
    <header>
      <div class="title">
        <img src="/icon.svg" alt="" width="32" height="32"/>
        <h1>"Elevator Bank Console"</h1>
      </div>
      <Transport/>
      <div class="more">
        <button class="compare" on.click={overlay.show_comparison()}>
          <Icon name={icons.calendar_days}/>"Compare the week"
        </button>
        <button class="ghost about" on.click={overlay.show_help()}>
          <Icon name={icons.info}/>"How it works"
        </button>
      </div>
    </header>
    <aside class="panel controls" aria-label="Controls for your tower">
      <Controls/>
      <ChangeList/>
      <PlanList/>
    </aside>
    <Scene/>
    <Timeline/>
    <aside class="panel findings" aria-label="Findings"><Findings/></aside>
    if overlay.shown == :help { <Help on.close={overlay.close()}/> }
    if overlay.shown == :comparison { <Comparison on.close={overlay.close()}/> }
    <dialog.ConfirmDialog/>
    <toasts.ToastList/>
    <tooltips.Tooltips/>
  </main>
}
