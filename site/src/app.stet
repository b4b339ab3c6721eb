// The page's frame.
import widgets/tooltips
import ./views/controls { Controls }
import ./views/findings { Findings }
import ./views/plan { Plan }
import ./views/scene { Scene }
import ./views/timeline { Timeline }
import ./views/transport { Transport }

view Page() {
  <main class="dark">
    <header>
      <div class="title">
        <img src="/icon.svg" alt="" width="32" height="32"/>
        <h1>"Elevator Bank Console"</h1>
      </div>
      <Transport/>
    </header>
    <aside class="panel controls" aria-label="Controls for your tower">
      <Controls/>
      <Plan/>
    </aside>
    <Scene/>
    <Timeline/>
    <aside class="panel findings" aria-label="Findings"><Findings/></aside>
    <tooltips.Tooltips/>
  </main>
}
