import ./views/margin { Margin }
import ./views/production { Production }

view Page() {
  <div class="desk">
    <main class="paper">
      <header class="masthead">
        <h1>"Tomorrow’s Bake, " <em>"worked backward"</em></h1>
      </header>
      <Production/>
    </main>
    <Margin/>
  </div>
}
