import ./stage { Stage }

view Page() {
  <main>
    <h1>"The Sinkhole Sun Engine"</h1>
    <Stage/>
  </main>
}
