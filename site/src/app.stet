// The page's frame.
import ./views/scene { Scene }
import ./views/transport { Transport }

view Page() {
  <main class="dark">
    <header>
      <div class="title">
        <img src="/icon.svg" alt="" width="32" height="32"/>
        <h1>"Elevator Bank Console"</h1>
      </div>
      <Transport/>
    </header>
    <Scene/>
  </main>
}
