import ./board { Board }
import ./play
import ./words

view Page() {
  <main class="dark">
    <Board/>
    <p class="caption" role="status">
      if play.followed is some(mover) { {words.errand(mover)} }
    </p>
  </main>
}
