import ./panel { Controls, Tally }
import ./play
import ./stage { Stage }

view Page() {
  <main class="dark">
    <header>
      <hgroup><h1>"Seeds for a Crystal Cave"</h1><h2>{play.level.name}</h2></hgroup>
      <Tally/>
    </header>
    <Stage/>
    <Controls/>
  </main>
}
