import ./play
import ./stage { Stage }

view Page() {
  <main class="dark">
    <header>
      <hgroup>
        <h1>"Siphons in the Fish Shop"</h1>
        <h2>{play.choice.title()}</h2>
      </hgroup>
    </header>
    <Stage></Stage>
  </main>
}
