import ./views/stage { Stage }
import ./views/transport { Transport }

view Page() {
  <main class="dark">
    <header>
      <h1>"The Sinkhole Sun Engine"</h1>
    </header>
    <div class="bench">
      <div class="theater">
        <Stage/>
        <Transport/>
      </div>
    </div>
  </main>
}
