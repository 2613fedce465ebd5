import widgets/tooltips
import ./score { Score }
import ./fold_bar { FoldBar }
import ./hand
import ./linen
import ./plate { Plate }

view Page() {
  <main class="dark" on.keydown.escape={hand.let_go()}>
    <header>
      <hgroup>
        <h1>"Fold " <em>"&"</em> " Punch Napkins"</h1>
        <p>"Every crease is a mirror, and every hole is a note."</p>
      </hgroup>
    </header>
    <div class="setting">
      <section aria-label="On your plate">
        <h2>"On your plate"</h2>
        <Plate/>
        <FoldBar/>
      </section>
      <section aria-label="Opened out">
        <h2>"Opened out"</h2>
        <Score/>
      </section>
    </div>
    <linen.Patterns/>
    <tooltips.Tooltips/>
  </main>
}
