import ./board { Board }
import ./panel { Panel }

view Page() {
  <main class="dark">
    <h1>"The City " <span>"and Its Reflection"</span></h1>
    <Board/>
    <section class="desk"><Panel/></section>
  </main>
}
